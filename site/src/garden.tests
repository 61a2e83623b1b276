import ./reels { Length, Number }

test "every reel has a garden of its own" (length: Length, number: Number) {
  garden = garden_of(Reel { length, number })
  expect garden.all(shape => shape.corners.size >= 3)
  expect garden != garden_of(Reel { length, number: number % 999 + 1 })
}
