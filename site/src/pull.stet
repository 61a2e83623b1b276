// Taking hold of a seam, and pulling it about.
import ./geometry { Point, point }
import ./seams { Knot, Seams, knot_count, knot_gap, picture_height }
import ./shapes { whole }

// `slack` is how far the knot is to the right of the pointer, so that it doesn't jump when it's
// taken hold of. `level` is how far down the pointer was then.
pub data Pull { seam: Int, knot: Knot, slack: F64, level: F64 }

pub fn knot_point(seams: Seams, seam: Int, knot: Knot) -> Point {
  point(F64(seams.knot_column(seam, knot)), F64(knot * knot_gap))
}

// Takes hold of the nearest seam that's within reach, by the knot that's most nearly level.
pub fn pull_at(seams: Seams, spot: Point, reach: F64) -> Pull? {
  var found: Pull? = none, nearest = reach
  knot = nearest_knot(spot.y)
  for seam in 0..seams.count() {
    for row in 0..picture_height {
      distance = point(F64(seams.column_at(seam, row)), F64(row)).distance_to(spot)
      if distance > nearest { continue }
      nearest = distance
      found = Pull { seam, knot, slack: knot_point(seams, seam, knot).x - spot.x, level: spot.y }
    }
  }

  found
}

// The knot follows the pointer sideways. A pointer that goes a whole gap up or down takes the next
// knots along too, so that one sweep can move a long stretch of the seam.
pub fn Pull.follow(edit self, edit seams: Seams, spot: Point) {
  if (spot.y - @level).abs() >= F64(knot_gap) {
    reached = nearest_knot(spot.y)
    for knot in min(@knot, reached) + 1..max(@knot, reached) {
      seams.bend(@seam, knot, whole(spot.x))
    }

    self = Pull { seam: @seam, knot: reached, slack: 0.0, level: F64(reached * knot_gap) }
  }

  seams.bend(@seam, @knot, whole(spot.x + @slack))
}

fn nearest_knot(y: F64) -> Knot { whole(y / F64(knot_gap)).clamp(0, knot_count - 1) }
