import ./census { Span }

type Column = Int where 0 <= it < 28
data Extra { is_dog: Bool, is_in_later_frame: Bool, column: Column }

fn figure(extra: Extra) -> Figure {
  from = 270 + extra.column * 11
  Figure {
    who: if extra.is_dog { 1 } else { 0 },
    frame: if extra.is_in_later_frame { 1 } else { 0 },
    silhouette: [Span { row: 9, from, to: from + 22 }],
  }
}

test "it agrees with trying every column" (a: Extra, b: Extra, c: Extra, d: Extra) {
  figures = [a, b, c, d].map(figure)
  var is_found = false
  for offset in 0..=strip_width {
    if is_finished(figures, 2, Seams { list: [straight_seam(offset)] }) { is_found = true }
  }

  expect has_straight_solution(figures, 2, 1) == is_found
}

test "every seam has to be able to run straight" {
  first = Figure { who: 0, frame: 0, silhouette: [Span { row: 9, from: 500, to: 520 }] }
  second = Figure { who: 1, frame: 1, silhouette: [Span { row: 9, from: 700, to: 720 }] }
  third = Figure { who: 2, frame: 2, silhouette: [Span { row: 300, from: 720, to: 740 }] }
  in_the_way = Figure { ..third, silhouette: [Span { row: 300, from: 719, to: 740 }] }
  expect has_straight_solution([first, second, third], 3, 2)
  expect not has_straight_solution([first, second, in_the_way], 3, 2)
}

test "two seams that meet hide someone whom either would cut" {
  kept = Figure { who: 0, frame: 0, silhouette: [Span { row: 9, from: 100, to: 120 }] }
  astride = Figure { who: 0, frame: 1, silhouette: [Span { row: 9, from: 550, to: 570 }] }
  expect has_straight_solution([kept, astride], 1, 2)
}

test "a frame can show through a gap in someone who stays hidden" {
  kept = Figure { who: 0, frame: 0, silhouette: [Span { row: 9, from: 100, to: 120 }] }
  halves: List<Span> = [Span { row: 9, from: 540, to: 550 }, Span { row: 9, from: 570, to: 580 }]
  around = Figure { who: 0, frame: 1, silhouette: halves }
  between = Figure { who: 1, frame: 1, silhouette: [Span { row: 9, from: 552, to: 558 }] }
  expect has_straight_solution([kept, around, between], 2, 2)
}
