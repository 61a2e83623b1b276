// Points, boxes and placements, in the picture's own units. A unit is one cell, and y runs down.
import math { pi }

pub const degree = pi / 180.0

pub data Point { x: F64, y: F64 }

pub fn point(x: F64, y: F64) -> Point { Point { x, y } }

pub fn Point.plus(self, other: Point) -> Point { point(@x + other.x, @y + other.y) }

pub fn Point.minus(self, other: Point) -> Point { point(@x - other.x, @y - other.y) }

pub fn Point.moved(self, across: F64, down: F64) -> Point { point(@x + across, @y + down) }

pub fn Point.distance_to(self, other: Point) -> F64 { (@x - other.x).hypot(@y - other.y) }

pub fn Point.angle_to(self, other: Point) -> F64 { (other.y - @y).atan2(other.x - @x) }

// Turns the point clockwise about the origin.
pub fn Point.turned(self, angle: F64) -> Point {
  point(@x * angle.cos() - @y * angle.sin(), @x * angle.sin() + @y * angle.cos())
}

pub fn Point.toward(self, other: Point, share: F64) -> Point {
  point(mix(@x, other.x, share), mix(@y, other.y, share))
}

pub fn mix(from: F64, to: F64, share: F64) -> F64 { from + (to - from) * share }

// Goes from 0 to 1 as `share` does, but starts and stops gently.
pub fn ease(share: F64) -> F64 {
  t = share.clamp(0.0, 1.0)
  t * t * (3.0 - 2.0 * t)
}

pub data Bounds { left: F64, top: F64, right: F64, bottom: F64 }

pub fn Bounds.around(points: [Point]) -> Bounds {
  first = points.first() else panic("there are no points to put bounds around")
  var bounds = Bounds { left: first.x, top: first.y, right: first.x, bottom: first.y }
  for p in points {
    bounds.left = min(bounds.left, p.x)
    bounds.top = min(bounds.top, p.y)
    bounds.right = max(bounds.right, p.x)
    bounds.bottom = max(bounds.bottom, p.y)
  }

  bounds
}

pub fn Bounds.width(self) -> F64 { @right - @left }

pub fn Bounds.height(self) -> F64 { @bottom - @top }

pub fn Bounds.center(self) -> Point { point((@left + @right) / 2.0, (@top + @bottom) / 2.0) }

pub fn Bounds.grown(self, by: F64) -> Bounds {
  Bounds { left: @left - by, top: @top - by, right: @right + by, bottom: @bottom + by }
}

pub fn Bounds.overlaps(self, other: Bounds) -> Bool {
  @left < other.right and other.left < @right and @top < other.bottom and other.top < @bottom
}

pub fn Bounds.contains(self, other: Bounds) -> Bool {
  @left <= other.left and other.right <= @right and @top <= other.top and other.bottom <= @bottom
}

pub fn Bounds.holds(self, spot: Point) -> Bool {
  @left <= spot.x <= @right and @top <= spot.y <= @bottom
}
