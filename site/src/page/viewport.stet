// Pans and zooms the sheet.
import page
import extra/gestures { Motion }
import ../game { Stage }
import ../garden { picture_bounds }
import ../geometry { Bounds, Point, point }
import ../paint/layers { frame_bounds }
import ../zoom { Screen, Zoom, most_scale }
import ./session

// Below this scale, as on a phone, the whole sheet is too small to work on.
const cramped_scale = 0.42

// This is in the page's pixels.
const pan_step = 120.0

table working_scale(stage: Stage) -> F64 {
  :aligning => 0.44
  :cutting  => 0.68
  else      => 0.0
}

pub var screen = Screen { width: 0.0, height: 0.0 }

// The corner of the screen that the zoom buttons may cover, with a little to spare.
pub live buttons = Bounds {
  left: @screen.width - 120.0,
  top: @screen.height - 48.0,
  right: @screen.width,
  bottom: @screen.height,
}

var chosen: Zoom? = none

pub live cloth = if session.stage == :watching {
  frame_bounds.grown(48.0)
} else {
  picture_bounds(session.reel).grown(96.0)
}

// This leaves room around the sheet for its pegs.
live bounds = @cloth.grown(24.0)
live least_scale = @screen.scale_to_fit(@bounds)

live usual = Zoom {
  center: @bounds.center(),
  scale: if @least_scale < cramped_scale {
    min(working_scale(session.stage), @screen.height / 500.0)
  } else {
    0.0
  },
}

pub live zoom = (@chosen else @usual).kept_within(@bounds, @screen)
pub live can_zoom_in = @zoom.scale < most_scale
pub live can_zoom_out = @zoom.scale > @least_scale

// The size of one of the page's pixels, in the picture's units.
pub live pixel = 1.0 / @zoom.scale

task start_afresh {
  restart on session.reel, session.stage

  @chosen = none
}

pub fn resize(width: F64, height: F64) { @screen = Screen { width, height } }

// What was under the gesture stays under it.
pub fn follow(motion: Motion) {
  if session.stage == :watching { return }
  origin = on_screen(point(0.0, 0.0))
  var placement = gestures.Placement { x: origin.x, y: origin.y, scale: @zoom.scale }
  placement.follow(motion, min_scale: @least_scale, max_scale: most_scale)
  (x, y) = placement.point_under(@screen.width / 2.0, @screen.height / 2.0)
  @chosen = Zoom { center: point(x, y), scale: placement.scale }
}

pub fn magnify(factor: F64) { @chosen = Zoom { ..@zoom, scale: @zoom.scale * factor } }

// Looks so many steps to the right, and down.
pub fn pan(across: F64, down: F64) {
  step = pan_step * @pixel
  @chosen = Zoom { ..@zoom, center: @zoom.center.moved(across * step, down * step) }
}

pub fn bring_into_view(spot: Point) {
  if not is_on_screen(spot) { @chosen = Zoom { ..@zoom, center: spot } }
}

// Brings all of these points into sight, and zooms out only if they won't fit. The page itself may
// have been scrolled too.
pub fn show_all_of(points: [Point]) {
  Window.scroll_into_view("sheet")
  seen = Bounds.around(points.map(it => on_screen(it))).grown(4.0)
  if @screen.bounds().contains(seen) and not seen.overlaps(@buttons) { return }
  wanted = Bounds.around(points).grown(24.0)
  @chosen = Zoom { center: wanted.center(), scale: min(@zoom.scale, @screen.scale_to_fit(wanted)) }
}

// The event may be from any element, such as the tray that a frame is being dragged out of.
pub fn point_under(event: PointerEvent) -> Point {
  sheet = page.rect("#sheet") else panic("the sheet is always on the page")
  @zoom.to_picture(point(event.client_x - sheet.x, event.client_y - sheet.y), @screen)
}

pub fn on_screen(spot: Point) -> Point { @zoom.to_screen(spot, @screen) }

pub fn is_on_screen(spot: Point) -> Bool {
  at = on_screen(spot)
  0.0 <= at.x <= @screen.width and 0.0 <= at.y <= @screen.height
}
