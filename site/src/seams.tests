expect (knot_count - 1) * knot_gap == picture_height

test "straight seams share each overlap equally" {
  seams = Seams.straight(2)
  expect seams.picture_width() == 1120
  expect seams.band(0, 0) == (0, 420)
  expect seams.band(1, 200) == (420, 700)
  expect seams.band(2, 439) == (700, 1120)
}

test "a bent seam slopes to the knots above and below" {
  var seams = Seams.straight(2)
  seams.bend(0, 2, 530)
  expect seams.column_at(0, 55) == 420
  expect seams.column_at(0, 66) == 442
  expect seams.column_at(0, 110) == 530
  expect seams.column_at(0, 160) == 430
  expect seams.band(1, 110) == (530, 700)
}

test "a knot stops at the edges of the overlap" {
  var seams = Seams.straight(2)
  seams.bend(1, 0, -5000)
  seams.bend(1, 8, 5000)
  expect seams.knot_column(1, 0) == 560
  expect seams.knot_column(1, 8) == 840
}
