import ./seams { Offset, Seam, strip_start, strip_width }

const halfway = Seams.straight(2)

test "a press takes hold of the seam that's within reach" {
  expect pull_at(halfway, point(690.0, 120.0), 20.0)
    == Pull { seam: 1, knot: 2, slack: 10.0, level: 120.0 }
  expect pull_at(halfway, point(420.0, 450.0), 20.0)?.knot == 8
  expect pull_at(halfway, point(445.0, 120.0), 20.0) is none
  expect pull_at(halfway, point(420.0, -25.0), 20.0) is none
}

test "an unsteady sideways drag moves only the one knot" {
  var seams = halfway, pull = Pull { seam: 0, knot: 2, slack: 10.0, level: 120.0 }
  pull.follow(edit seams, point(480.0, 170.0))
  expect seams.list[0] == [140, 140, 210, 140, 140, 140, 140, 140, 140]
  expect seams.list[1] == halfway.list[1]
}

test "a sweep takes along every knot that it passes" {
  var seams = halfway, pull = Pull { seam: 0, knot: 6, slack: 0.0, level: 330.0 }
  pull.follow(edit seams, point(300.0, 330.0))
  pull.follow(edit seams, point(310.0, 160.0))
  expect seams.list[0] == [140, 140, 140, 30, 30, 30, 20, 140, 140]
}

test "a press on the last knot of a steep seam takes that seam, and not one beside it" {
  var seams = halfway
  seams.bend(0, 7, 559)
  seams.bend(0, 8, 559)
  seams.bend(1, 7, 840)
  seams.bend(1, 8, 560)
  expect pull_at(seams, point(560.0, 440.0), 20.0)?.seam == 1
}

test "a sweep from where two seams meet takes along the one that was pulled away" {
  var seams = Seams { list: [List.filled(9, 280), List.filled(9, 0)] }
  var pull = pull_at(seams, point(560.0, 110.0), 20.0) else panic("the seams are out of reach")
  for spot in [point(500.0, 110.0), point(500.0, 220.0), point(600.0, 220.0)] {
    pull.follow(edit seams, spot)
  }

  expect seams.list[0] == [280, 280, 220, 220, 280, 280, 280, 280, 280]
  expect seams.list[1].all(offset => offset == 0)
}

// Seams are hard to tell apart only at the edges of their strips, so most knots are put there.
table Spot   | offset: Offset {
  left       | 0
  near_left  | 2
  middle     | 140
  near_right | 279
  right      | 280
}

test "however the seams lie, dragging a knot moves that knot and no other" (
  spots: [[Spot; 9]; 3],
  to: Offset,
) {
  list: List<Seam> = List.filled_by(3, seam => List.filled_by(9, knot => spots[seam][knot].offset))
  for seam in 0..3 {
    for knot in 0..knot_count {
      var seams = Seams { list }, want = copy list
      want[seam][knot] = to
      from = knot_point(seams, seam, knot)
      var pull = pull_at(seams, from, 10.0) else panic("the knot is out of reach")

      // The hand strays to both sides on its way.
      for offset in [0, strip_width, to] {
        pull.follow(edit seams, point(F64(strip_start(seam) + offset), from.y))
      }

      expect seams.list == want
    }
  }
}
