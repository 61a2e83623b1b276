// Where the camera was pointing for each frame.
import random { Rng }
import ./geometry { Point, degree, mix, point }
import ./seams { picture_height, strip_width }

// A frame is larger than its two strips, so that it still covers them when the camera shakes.
pub const frame_width = 640.0
pub const frame_height = 520.0

const most_drift = 16.0
const most_tilt = 4.0 * degree

// Where a frame lies, and how far it's turned clockwise.
pub data Placement { center: Point, angle: F64 }

// The middle of a frame's two strips.
pub fn steady_aim(frame: Int) -> Point {
  point(F64((frame + 1) * strip_width), F64(picture_height) / 2.0)
}

pub fn shaky_aim(edit rng: Rng, frame: Int) -> Placement {
  center = steady_aim(frame).moved(most_drift * wobble(edit rng), most_drift * wobble(edit rng))
  Placement { center, angle: most_tilt * wobble(edit rng) }
}

// A number from -1 to 1.
pub fn wobble(edit rng: Rng) -> F64 { rng.float() * 2.0 - 1.0 }

// Where a point of the frame lies, given how far it is from the frame's center.
pub fn Placement.place(self, in_frame: Point) -> Point { @center.plus(in_frame.turned(@angle)) }

pub fn Placement.covers(self, spot: Point) -> Bool {
  in_frame = spot.minus(@center).turned(-@angle)
  in_frame.x.abs() <= frame_width / 2.0 and in_frame.y.abs() <= frame_height / 2.0
}

pub fn Placement.corners(self) -> List<Point> {
  (x, y) = (frame_width / 2.0, frame_height / 2.0)
  [point(-x, -y), point(x, -y), point(x, y), point(-x, y)].map(corner => @place(corner))
}

pub fn Placement.toward(self, other: Placement, share: F64) -> Placement {
  Placement { center: @center.toward(other.center, share), angle: mix(@angle, other.angle, share) }
}
