// Everything in the film is cut from flat paper shapes. The same shapes are painted and counted, so
// what's counted is what's seen.
import math { pi, tau }
import ./census { Silhouette, Span }
import ./geometry { Bounds, Point, mix, point }
import ./seams { Row, picture_height }

// A convex polygon in one color.
pub data Shape { color: Literal, corners: List<Point> }

pub fn polygon(color: Literal, take corners: List<Point>) -> Shape { Shape { color, corners } }

pub fn slab(color: Literal, left: F64, top: F64, width: F64, height: F64) -> Shape {
  (right, bottom) = (left + width, top + height)
  polygon(color, [point(left, top), point(right, top), point(right, bottom), point(left, bottom)])
}

// A shape with a level top and bottom, each given by its middle and half of its width.
pub fn taper(
  color: Literal,
  top: Point,
  top_reach: F64,
  bottom: Point,
  bottom_reach: F64,
) -> Shape {
  polygon(color, [
    top.moved(-top_reach, 0.0),
    top.moved(top_reach, 0.0),
    bottom.moved(bottom_reach, 0.0),
    bottom.moved(-bottom_reach, 0.0),
  ])
}

pub fn oval(color: Literal, center: Point, across: F64, down: F64) -> Shape {
  polygon(color, arc(center, across, down, 0.0, tau))
}

pub fn disc(color: Literal, center: Point, radius: F64) -> Shape {
  oval(color, center, radius, radius)
}

// The top half of an oval, or the bottom half if `height` is negative.
pub fn dome(color: Literal, base: Point, across: F64, height: F64) -> Shape {
  polygon(color, arc(base, across, height, pi, pi))
}

// A line with round ends.
pub fn stick(color: Literal, from: Point, to: Point, radius: F64) -> Shape {
  side = from.angle_to(to) + pi / 2.0
  polygon(color, arc(from, radius, radius, side, pi) + arc(to, radius, radius, side + pi, pi))
}

// A larger curve gets more corners, so that each looks about as smooth.
fn arc(center: Point, across: F64, down: F64, start: F64, sweep: F64) -> List<Point> {
  steps = (max(across, down.abs()).sqrt() * sweep * 1.3).to_int_clamped(4, 96)
  List.filled_by(steps + 1, step => {
    angle = start + sweep * F64(step) / F64(steps)
    center.moved(across * angle.cos(), down * angle.sin())
  })
}

pub fn Shape.transformed(self, change: fn(Point) -> Point) -> Shape {
  Shape { color: @color, corners: @corners.map(corner => change(corner)) }
}

pub fn bounds_of(shapes: [Shape]) -> Bounds {
  Bounds.around(shapes.flat_map(shape => shape.corners))
}

// Every cell that the shapes touch. It's none if they reach above or below the picture.
pub fn silhouette_of(shapes: [Shape]) -> Silhouette? {
  bounds = bounds_of(shapes)
  if bounds.top < 0.0 or bounds.bottom > F64(picture_height) { return none }

  var pieces = shapes.flat_map(shape => shape.spans())
  pieces.sort_by(span => (span.row, span.from))
  Silhouette.of(merged(pieces))
}

// The shape is convex, so in each row it covers one span, from its leftmost edge to its rightmost.
fn Shape.spans(self) -> List<Span> {
  var reaches = Map<Row, (F64, F64)>()
  for i, corner in @corners {
    next = @corners[(i + 1) % @corners.size]
    (high, low) = if corner.y < next.y { (corner, next) } else { (next, corner) }
    if high.y == low.y { continue }
    for row in whole(high.y.floor())..whole(low.y.ceil()) {
      enters = edge_at(high, low, max(high.y, F64(row)))
      leaves = edge_at(high, low, min(low.y, F64(row + 1)))
      edit reach = reaches.get_or_insert(row, (enters, enters))
      reach = (min(reach.0, min(enters, leaves)), max(reach.1, max(enters, leaves)))
    }
  }

  var spans = List<Span>()
  for row, reach in reaches {
    (from, to) = (whole(reach.0.floor()), whole(reach.1.ceil()))
    if from < to { spans.push(Span { row, from, to }) }
  }

  spans
}

fn edge_at(high: Point, low: Point, y: F64) -> F64 {
  mix(high.x, low.x, (y - high.y) / (low.y - high.y))
}

pub fn whole(number: F64) -> Int { number.round().to_int() else panic("not a finite number") }

spec fn has_cell(spans: [Span], column: Int, row: Row) -> Bool {
  any span in spans { span.row == row and span.from <= column < span.to }
}

// Joins the spans that touch, and neither gains nor loses a cell.
fn merged(sorted: [Span]) -> List<Span> {
  proved require every i in 1..sorted.size {
    sorted[i - 1].row != sorted[i].row or sorted[i - 1].from <= sorted[i].from
  }

  claim every row: Row {
    every column: Int {
      has_cell(result, column, row) == has_cell(sorted, column, row)
    }
  }

  var spans = List<Span>()
  for at, span in sorted {
    invariant if spans.last() is some(last) {
      at > 0 and last.row == sorted[at - 1].row and last.from <= sorted[at - 1].from
    }

    if spans.last() is some(last) and last.row == span.row and span.from <= last.to {
      spans[spans.size - 1] = Span { ..last, to: max(last.to, span.to) }
    } else {
      spans.push(span)
    }
  }

  spans
}
