// Small helpers for a canvas's pen.
import browser
import math { tau }
import ../geometry { Bounds, Point }
import ../shapes { Shape, whole }

// A drawing that's kept for later has this many pixels to a unit, unless it's only shown small.
pub const full_sharpness = 2.0

// A drawing that's kept on a canvas of its own, and the part of the picture that it shows.
pub data Layer { canvas: HTMLCanvasElement, bounds: Bounds }

pub fn pen_of(canvas: HTMLCanvasElement) -> CanvasRenderingContext2D {
  canvas.get_context("2d") else panic("this browser can't draw on a canvas")
}

// The pen that `draw` gets works in the picture's units.
pub fn new_layer(bounds: Bounds, sharpness: F64, draw: fn(CanvasRenderingContext2D)) -> Layer {
  canvas = document.create_element("canvas")
  draw(fitted_pen(canvas, bounds, sharpness))
  Layer { canvas, bounds }
}

// Sizes a canvas to hold this part of the picture.
pub fn fitted_pen(
  canvas: HTMLCanvasElement,
  bounds: Bounds,
  sharpness: F64,
) -> CanvasRenderingContext2D {
  canvas.width = whole(bounds.width() * sharpness)
  canvas.height = whole(bounds.height() * sharpness)
  pen = pen_of(canvas)
  pen.scale(sharpness, sharpness)
  pen.translate(-bounds.left, -bounds.top)
  pen
}

pub fn Layer.paint(self, pen: CanvasRenderingContext2D) {
  pen.draw_image(@canvas, @bounds.left, @bounds.top, @bounds.width(), @bounds.height())
}

// Whether a layer that was painted all over has lost its paint, as when the browser's graphics are
// reset. This looks at a pixel, since the browser may not have said so yet. It's at the top, where
// a frame has only sky.
pub fn Layer.is_wiped(self) -> Bool {
  pen_of(@canvas).get_image_data(@canvas.width / 2, 2, 1, 1).data.list()[3] == 0
}

// Undoes whatever `draw` does to the pen's clip, transform and styles.
pub fn apart(pen: CanvasRenderingContext2D, draw: fn()) {
  pen.save()
  draw()
  pen.restore()
}

pub fn trace_line(pen: CanvasRenderingContext2D, points: [Point]) {
  pen.begin_path()
  for p in points { pen.line_to(p.x, p.y) }
}

pub fn trace_outline(pen: CanvasRenderingContext2D, corners: [Point]) {
  trace_line(pen, corners)
  pen.close_path()
}

pub fn fill_shapes(pen: CanvasRenderingContext2D, shapes: [Shape]) {
  for shape in shapes {
    pen.fill_style = shape.color
    trace_line(pen, shape.corners)
    pen.fill()
  }
}

pub fn fill_bounds(pen: CanvasRenderingContext2D, bounds: Bounds) {
  pen.fill_rect(bounds.left, bounds.top, bounds.width(), bounds.height())
}

pub fn clip_to(pen: CanvasRenderingContext2D, bounds: Bounds) {
  pen.begin_path()
  pen.rect(bounds.left, bounds.top, bounds.width(), bounds.height())
  pen.clip()
}

pub fn fill_disc(pen: CanvasRenderingContext2D, color: Str, center: Point, radius: F64) {
  pen.fill_style = color
  pen.begin_path()
  pen.arc(center.x, center.y, radius, 0, tau)
  pen.fill()
}

pub fn stroke(pen: CanvasRenderingContext2D, color: Str, width: F64) {
  pen.stroke_style = color
  pen.line_width = width
  pen.line_join = :round
  pen.stroke()
}

// A hint is a dashed line, with a pale edge so that it shows on the sheet and on the garden alike.
pub fn stroke_as_hint(pen: CanvasRenderingContext2D, pixel: F64) {
  apart(pen, () => {
    stroke(pen, "#ffffffb0", 5.0 * pixel)
    pen.set_line_dash([9.0 * pixel, 5.0 * pixel])
    stroke(pen, "#1f5fe0", 3.0 * pixel)
  })
}
