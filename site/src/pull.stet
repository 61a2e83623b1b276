// Taking hold of a seam, and pulling it about.
import ./geometry { Point, point }
import ./seams { Knot, Seams, knot_count, knot_gap, picture_height, strip_start }
import ./shapes { whole }

// `slack` is how far the knot is to the right of the pointer, so that it doesn't jump when it's
// taken hold of. `level` is how far down the pointer was then. `twin` is another seam whose knot
// was in the very same place, so that a press couldn't say which was meant.
pub data Pull { seam: Int, knot: Knot, slack: F64, level: F64, twin: Int? = none }

pub fn knot_point(seams: Seams, seam: Int, knot: Knot) -> Point {
  point(F64(seams.knot_column(seam, knot)), F64(knot * knot_gap))
}

pub fn knot_points(seams: Seams, seam: Int) -> List<Point> {
  List.filled_by(knot_count, knot => knot_point(seams, seam, knot))
}

// Takes hold of the nearest seam that's within reach, by the knot that's most nearly level.
pub fn pull_at(seams: Seams, spot: Point, reach: F64) -> Pull? {
  var found: Pull? = none, nearest = reach
  knot = nearest_knot(spot.y)
  for seam in 0..seams.count() {
    held = knot_point(seams, seam, knot)

    // The last knot is just below the last row, which a steep seam crosses some way from it.
    distance = min(held.distance_to(spot), distance_to_seam(seams, seam, spot))
    if distance > nearest { continue }
    nearest = distance
    twin = twin_of(seams, seam, knot)
    found = Pull { seam, knot, slack: held.x - spot.x, level: spot.y, twin }
  }

  found
}

fn distance_to_seam(seams: Seams, seam: Int, spot: Point) -> F64 {
  var nearest = F64.infinity()
  for row in 0..picture_height {
    nearest = min(nearest, point(F64(seams.column_at(seam, row)), F64(row)).distance_to(spot))
  }

  nearest
}

fn twin_of(seams: Seams, seam: Int, knot: Knot) -> Int? {
  [seam - 1, seam + 1].first_where(
    other => 0 <= other < seams.count()
      and seams.knot_column(other, knot) == seams.knot_column(seam, knot)
  )
}

// The knot follows the pointer sideways. A pointer that goes a whole gap up or down takes the next
// knots along too, so that one sweep can move a long stretch of the seam.
pub fn Pull.follow(edit self, edit seams: Seams, spot: Point) {
  if (spot.y - @level).abs() >= F64(knot_gap) {
    reached = nearest_knot(spot.y)
    for knot in min(@knot, reached) + 1..max(@knot, reached) {
      seams.bend(@seam, knot, whole(spot.x))
    }

    self = Pull { seam: @seam, knot: reached, slack: 0.0, level: F64(reached * knot_gap) }
  }

  column = whole(spot.x + @slack)
  seams.bend(@seam, @knot, column)

  // Twins are at the edge between their strips, so only the one on the pointer's side can follow.
  twin = @twin else return
  seams.bend(twin, @knot, column)
  if seams.knot_column(twin, @knot) != strip_start(max(twin, @seam)) {
    self = Pull { ..self, seam: twin, twin: @seam }
  }
}

fn nearest_knot(y: F64) -> Knot { whole(y / F64(knot_gap)).clamp(0, knot_count - 1) }

// A knot that's let go within this many of the page's pixels of its place on a hint lands there.
const snap_distance = 6.0

// `scale` is how many of the page's pixels there are to a column.
pub fn is_near(column: Int, place: Int, scale: F64) -> Bool {
  F64((column - place).abs()) * scale <= snap_distance
}

// Where a key's step takes a knot. It stops at its place on a hint, and goes on at the next press.
pub fn step_from(column: Int, distance: Int, place: Int?) -> Int {
  claim min(column, column + distance) <= result <= max(column, column + distance)
  claim result == column + distance or (result == place and result != column)
  claim if place is some(it) { not (column < it < result or result < it < column) }

  end = column + distance
  stop = place else return end
  if min(column, end) < stop < max(column, end) { stop } else { end }
}
