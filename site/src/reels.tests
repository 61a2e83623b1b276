test "a reel's code names it" (reel: Reel) { expect Reel.parse(reel.code()) == reel }

expect Reel.parse("medium-12") == Reel { length: :medium, number: 12 }

expect Reel.parse(each("", "short", "short-", "short-0", "short-1000", "epic-3", "short-3-4"))
  is none

expect ["2", " 389 ", "007", "999"].map(it => parse_number(it) else 1) == [2, 389, 7, 999]

test "anything but a whole number from 1 to 999 is refused" {
  expect parse_number(each("", " ", "0", "1000", "2.5", "-3", "1e2", "1 2", "x", "9".repeat(30)))
    is none
}
