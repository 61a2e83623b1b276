<!doctype html>
<html lang="en">
<head>
  <meta charset="utf-8">
  <meta name="viewport" content="width=device-width, initial-scale=1">
  <title>Everyone in One Picture</title>
  <meta name="description" content="Line up frames from a shaky home movie, and cut the seams so that each relative appears exactly once.">
  %SCRIPTS%
  %STYLES%
</head>
<body></body>
</html>
