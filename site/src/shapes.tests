fn runs(shapes: [Shape]) -> List<(Int, Int, Int)> {
  silhouette = silhouette_of(shapes) else return []
  silhouette.map(span => (Int(span.row), span.from, span.to))
}

test "a silhouette has every cell that a shape touches" {
  expect runs([slab("red", 2.0, 5.0, 3.0, 2.0)]) == [(5, 2, 5), (6, 2, 5)]
  expect runs([slab("red", 2.5, 5.5, 3.0, 1.0)]) == [(5, 2, 6), (6, 2, 6)]
  expect runs([taper("red", point(4.0, 0.0), 0.0, point(4.0, 2.0), 4.0)]) == [(0, 2, 6), (1, 0, 8)]
}

test "shapes that touch are joined, and a gap between them stays open" {
  body = slab("red", 0.0, 0.0, 9.0, 1.0)
  button = slab("red", 3.0, 0.0, 1.0, 1.0)
  legs = [slab("red", 6.0, 1.0, 2.0, 1.0), slab("red", 1.0, 1.0, 2.0, 1.0)]
  expect runs(legs + [body, button]) == [(0, 0, 9), (1, 1, 3), (1, 6, 8)]
}

test "there's no silhouette for something that's cut by the top or bottom of the picture" {
  expect silhouette_of([disc("red", point(50.0, 4.0), 5.0)]) is none
  expect silhouette_of([disc("red", point(50.0, 436.0), 5.0)]) is none
}

test "a stick's silhouette has the cells that are near its line, and no others" (x: u8, y: u8) {
  (from, to) = (point(100.3, 150.6), point(F64(x), F64(y) + 20.0))
  cells = runs([stick("red", from, to, 6.0)])
  line = List.filled_by(400, i => from.toward(to, F64(i) / 399.0))
  for row in 10..290 by 23 {
    for column in -10..270 by 3 {
      middle = point(F64(column) + 0.5, F64(row) + 0.5)
      is_counted = cells.any(cell => cell.0 == row and cell.1 <= column < cell.2)
      if line.any(p => p.distance_to(middle) < 6.0) { expect is_counted }
      if is_counted { expect line.any(p => p.distance_to(middle) < 6.8) }
    }
  }
}
