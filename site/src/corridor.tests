import ./seams { Seams, straight_seam, strip_start }

// This goes by the game's own line, and not by the corridor's idea of it.
fn crossing(seam: Seam, row: Row) -> Int {
  Seams { list: [seam] }.column_at(0, row) - strip_start(0)
}

fn keeps_within(seam: Seam, corridor: Corridor) -> Bool {
  for row in 0..picture_height {
    if not (corridor.least[row] <= crossing(seam, row) <= corridor.most[row]) { return false }
  }

  true
}

test "with nothing in the way, the seam runs down the middle" {
  expect Corridor(0, strip_width).thread() == straight_seam(140)
}

test "any seam is found again from a corridor that's one cell wide" (knots: [Offset; 9]) {
  seam: Seam = List.filled_by(knot_count, knot => knots[knot])
  var corridor = Corridor(0, strip_width)
  for row in 0..picture_height {
    corridor.narrow(row, crossing(seam, row), crossing(seam, row))
  }

  expect corridor.thread() is some(found) and keeps_within(found, corridor)
}

test "a seam can't bend between two knots, though every row has room" {
  var corridor = Corridor(0, strip_width)
  corridor.narrow(60, 0, 100)
  corridor.narrow(80, 101, strip_width)
  expect corridor.thread() is not none
  corridor.narrow(100, 0, 99)
  corridor.narrow(61, 0, 99)
  expect not corridor.is_blocked() and corridor.thread() is none
}

type Down = Int where 0 <= it < knot_gap
data Gate { down: Down, least: Offset, width: Down }

test "it agrees with trying every place for two knots" (gates: [Gate; 3]) {
  var corridor = Corridor(0, strip_width)
  for it in gates {
    corridor.narrow(knot_gap + it.down, it.least, it.least + it.width)
  }

  var is_possible = false, seams = Seams.straight(1)
  for above in 0..=strip_width {
    for below in 0..=strip_width {
      (seams.list[0][1], seams.list[0][2]) = (above, below)
      if gates.all(it => 0 <= seams.column_at(0, knot_gap + it.down) - 280 - it.least <= it.width) {
        is_possible = true
      }
    }
  }

  match corridor.thread() {
    some(seam) => expect keeps_within(seam, corridor)
    none => expect not is_possible
  }
}
