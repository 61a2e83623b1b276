test "a reel's code names it" (reel: Reel) { expect Reel.parse(reel.code()) == reel }

expect Reel.parse("medium-12") == Reel { length: :medium, number: 12 }

expect Reel.parse(each("", "short", "short-", "short-0", "short-1000", "epic-3", "short-3-4"))
  is none
