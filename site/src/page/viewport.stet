// Which part of the bedsheet is on the screen.
import page
import extra/gestures { Placement }
import ../garden { picture_bounds }
import ../geometry { Bounds, Point, point }
import ../paint/prints { frame_bounds }
import ./session

// This leaves room around the sheet for its pegs.
const margin = 24.0

// The size of the canvas, in the page's pixels.
pub var width = 0.0
pub var height = 0.0

pub live cloth = if session.stage == :watching {
  frame_bounds.grown(48.0)
} else {
  picture_bounds(session.reel).grown(96.0)
}

pub live placement = fitted(@cloth.grown(margin), @width, @height)

// The size of one of the page's pixels, in the picture's units.
pub live pixel = 1.0 / @placement.scale
pub live center = point_at(@placement, @width / 2.0, @height / 2.0)

pub fn resize(new_width: F64, new_height: F64) {
  @width = new_width
  @height = new_height
}

// The event may be from any element, such as the tray that a frame is being dragged out of.
pub fn point_under(event: PointerEvent) -> Point {
  sheet = page.rect("#sheet") else panic("the sheet is always on the page")
  point_at(@placement, event.client_x - sheet.x, event.client_y - sheet.y)
}

pub fn on_screen(spot: Point) -> Point {
  point(@placement.x + spot.x * @placement.scale, @placement.y + spot.y * @placement.scale)
}

pub fn is_on_screen(spot: Point) -> Bool {
  away = spot.minus(@center)
  away.x.abs() <= @width / 2.0 * @pixel and away.y.abs() <= @height / 2.0 * @pixel
}

fn point_at(view: Placement, across: F64, down: F64) -> Point {
  (x, y) = view.point_under(across, down)
  point(x, y)
}

fn fitted(bounds: Bounds, across: F64, down: F64) -> Placement {
  scale = max(0.01, min(across / bounds.width(), down / bounds.height()))
  middle = bounds.center()
  Placement { x: across / 2.0 - middle.x * scale, y: down / 2.0 - middle.y * scale, scale }
}
