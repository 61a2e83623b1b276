// The frames as they lie on the sheet while they're being lined up.
import browser
import math { pi }
import ../camera { Placement }
import ../geometry { Point, point }
import ./layers { frame_bounds }
import ./pen { Layer, apart, fill_bounds, fill_disc, stroke, trace_line, trace_outline }

// The exposure drifts from frame to frame, which also shows where one ends and the next begins.
const casts: List<Literal> = ["#ff9a3c", "#2f66d8", "#fff3b0", "#b03a8c", "#19b0a0"]

pub fn paint_still(
  pen: CanvasRenderingContext2D,
  still: Layer,
  frame: Int,
  placement: Placement,
  cast: F64 = 1.0,
) {
  apart(pen, () => {
    pen.translate(placement.center.x, placement.center.y)
    pen.rotate(placement.angle)
    still.paint(pen)
    pen.global_alpha *= 0.11 * cast
    pen.fill_style = casts[frame]
    fill_bounds(pen, frame_bounds)
  })
}

pub fn paint_pinned(pen: CanvasRenderingContext2D, still: Layer, frame: Int, camera: Placement) {
  paint_still(pen, still, frame, camera)
  trace_outline(pen, camera.corners())
  stroke(pen, "#3a2a4040", 1.5)
}

pub fn paint_pins(pen: CanvasRenderingContext2D, camera: Placement) {
  for side in [-1.0, 1.0] {
    head = camera.place(point(side * (frame_bounds.right - 16.0), frame_bounds.top + 15.0))
    fill_disc(pen, "#00000040", head.moved(2.0, 3.0), 7.0)
    fill_disc(pen, "#d8392f", head, 7.0)
    fill_disc(pen, "#ffffff90", head.moved(-2.0, -2.0), 2.2)
  }
}

// A loose frame is see-through, so that whatever doesn't line up looks doubled. `pixel` is the size
// of one of the page's pixels, which keeps the handles the same size at any zoom.
pub fn paint_loose(
  pen: CanvasRenderingContext2D,
  still: Layer,
  frame: Int,
  placement: Placement,
  is_lined_up: Bool,
  pixel: F64,
) {
  apart(pen, () => {
    pen.global_alpha = 0.62
    paint_still(pen, still, frame, placement)
  })

  color = if is_lined_up { "#3fd07a" } else { "#f6a623" }
  trace_outline(pen, placement.corners())
  stroke(pen, color, 3.0 * pixel)
  for handle in turn_handles(placement) { paint_handle(pen, handle, color, pixel) }
}

// The handles are a little inside the corners, which keeps them on the sheet.
pub fn turn_handles(placement: Placement) -> List<Point> {
  placement.corners().map(corner => corner.toward(placement.center, 0.09))
}

fn paint_handle(pen: CanvasRenderingContext2D, center: Point, color: Str, pixel: F64) {
  apart(pen, () => {
    pen.translate(center.x, center.y)
    pen.scale(pixel, pixel)
    fill_disc(pen, "#2a2033", point(0.0, 0.0), 16.5)
    fill_disc(pen, color, point(0.0, 0.0), 15.0)
    pen.begin_path()
    pen.arc(0, 0, 7.5, 0.1 * pi, 1.8 * pi)
    stroke(pen, "#2a2033", 2.2)
    trace_line(pen, [point(7.5, -9.0), point(7.5, -3.0), point(1.5, -3.0)])
    stroke(pen, "#2a2033", 2.2)
  })
}

// A frame lights up for a moment as it's pinned.
pub fn paint_flash(pen: CanvasRenderingContext2D, camera: Placement, strength: F64) {
  trace_outline(pen, camera.corners())
  pen.fill_style = "rgb(255 250 230 / {0.6 * strength})"
  pen.fill()
}
