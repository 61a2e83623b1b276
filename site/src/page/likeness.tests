// Works out from the paper shapes what a picture should look like, with none of the painting code.
import test_tabs { TestColor }
import ../film { Film }
import ../garden { garden_of }
import ../geometry { Bounds, Point, point }
import ../seams { Seams }
import ../shapes { Shape, bounds_of, oval, whole }
import ../staging { Appearance }

// A point is in a convex shape if it isn't to the left of one edge and to the right of another.
fn is_inside(shape: Shape, spot: Point) -> Bool {
  var is_left = false, is_right = false
  for i, from in shape.corners {
    to = shape.corners[(i + 1) % shape.corners.size]
    side = (to.x - from.x) * (spot.y - from.y) - (to.y - from.y) * (spot.x - from.x)
    if side < -0.001 { is_left = true }
    if side > 0.001 { is_right = true }
    if is_left and is_right { return false }
  }

  true
}

data Patch { shape: Shape, bounds: Bounds }

// Shapes, from the back to the front.
pub type Collage { patches: List<Patch> }

pub fn Collage.new(shapes: [Shape]) -> Collage {
  Collage { patches: shapes.map(shape => Patch { shape, bounds: bounds_of([shape]) }) }
}

// The color that a point should have. It's none in the sky, near an edge, or under a tint.
pub fn Collage.plain_color(self, spot: Point, margin: F64) -> TestColor? {
  around = Bounds.around([spot]).grown(margin)
  shapes = @patches.filter(it => it.bounds.overlaps(around)).map(it => it.shape)
  color = try shapes.last_where(shape => is_inside(shape, spot))?.color
  for step in 0..24 {
    near = spot.plus(point(margin * F64(step % 3 + 1) / 3.0, 0.0).turned(F64(step / 3) * 0.785))
    if shapes.last_where(shape => is_inside(shape, near))?.color != color { return none }
  }

  if color.size != 7 { return none }
  rgb = color[1..].parse_digits(16) else panic("not a hex color")
  TestColor { r: rgb >> 16, g: (rgb >> 8) & 255, b: rgb & 255, a: 255 }
}

// The most by which any channel differs.
pub fn difference(a: TestColor, b: TestColor) -> Int {
  max(max((a.r - b.r).abs(), (a.g - b.g).abs()), max((a.b - b.b).abs(), (a.a - b.a).abs()))
}

// These two strides scatter the steps evenly over a box.
pub fn scattered(box: Bounds, step: Int) -> Point {
  point(
    box.left + box.width() * (F64(step) * 0.7548777 % 1.0),
    box.top + box.height() * (F64(step) * 0.5698403 % 1.0),
  )
}

// Shadows aren't counted, so these only mark where not to look.
fn shadows_of(people: [Appearance]) -> List<Shape> {
  people.map(it => oval("#00000033", it.mark.spot, 22.0, 7.0))
}

// What each frame of a film caught.
pub fn moments_of(film: Film) -> List<Collage> {
  garden = garden_of(film.reel)
  List.filled_by(film.cameras.size, frame => {
    people = film.appearances.filter(it => it.frame == frame)
    Collage(garden + people.flat_map(it => it.shapes()) + shadows_of(people))
  })
}

// The people whom these seams count as whole.
pub fn people_in(film: Film, seams: Seams) -> List<Shape> {
  var shapes = List<Shape>()
  for i, it in film.appearances {
    if film.figures[i].showing(seams) == :whole { shapes.append(it.shapes()) }
  }

  shapes
}

// One unbroken garden, with just those people.
pub fn portrait_of(film: Film, seams: Seams) -> Collage {
  Collage(garden_of(film.reel) + people_in(film, seams) + shadows_of(film.appearances))
}

// The frame whose people are counted at a point, or none if that's near a seam or off the picture.
pub fn counted_frame(seams: Seams, spot: Point, margin: Int) -> Int? {
  (column, row) = (whole(spot.x), whole(spot.y))
  if not (margin <= row < 440 - margin) { return none }
  for frame in 0..=seams.count() {
    bands = [row - margin, row, row + margin].map(near => seams.band(frame, near))
    if bands.all(((left, right)) => left + margin <= column < right - margin) { return frame }
  }

  none
}
