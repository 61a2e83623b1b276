// A figure that fills a rectangle, 40 cells wide and 100 high.
fn block(who: Int, frame: Int, left: Int, top: Int = 200) -> Figure {
  Figure {
    who,
    frame,
    silhouette: List.filled_by(100, i => Span { row: top + i, from: left, to: left + 40 }),
  }
}

// The one seam runs down column 420.
const halfway = Seams.straight(1)

test "a single column on the wrong side of a seam makes a figure cut" {
  expect block(0, 0, 380).showing(halfway) == :whole
  expect block(0, 0, 381).showing(halfway) == :cut
  expect block(0, 0, 419).showing(halfway) == :cut
  expect block(0, 0, 420).showing(halfway) == :hidden
  expect block(0, 1, 380).showing(halfway) == :hidden
  expect block(0, 1, 381).showing(halfway) == :cut
  expect block(0, 1, 420).showing(halfway) == :whole
}

test "the sides of the picture cut people too" {
  expect block(0, 0, -1).showing(halfway) == :cut
  expect block(0, 0, -40).showing(halfway) == :hidden
  expect block(0, 1, 801).showing(halfway) == :cut
}

test "two halves don't make a dog" {
  halves = [block(0, 0, 400), block(0, 1, 400)]
  expect tally(halves, 0, halfway) == Tally { whole: 0, cut: 2 }
  expect not is_finished(halves, 1, halfway)
}

test "a picture isn't finished while someone is doubled, missing or has a spare sliver" {
  expect is_finished([block(0, 0, 100), block(0, 1, 300), block(1, 1, 600)], 2, halfway)
  expect not is_finished([block(0, 0, 100), block(0, 1, 500), block(1, 1, 600)], 2, halfway)
  expect not is_finished([block(0, 0, 100), block(0, 1, 300), block(1, 1, 350)], 2, halfway)
  expect not is_finished([block(0, 0, 100), block(0, 1, 381), block(1, 1, 600)], 2, halfway)
  expect not is_finished([], 1, halfway)
}

test "a seam can bend to keep two people whom no straight one could" {
  figures = [block(0, 0, 450, top: 60), block(1, 1, 350, top: 290)]
  var bent = halfway
  for knot in 0..=3 { bent.bend(0, knot, 500) }
  for knot in 5..=8 { bent.bend(0, knot, 340) }
  expect not is_finished(figures, 2, halfway)
  expect is_finished(figures, 2, bent)
}
