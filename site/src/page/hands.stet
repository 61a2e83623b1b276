// What the pointer does on the sheet.
import math { pi, tau }
import ../camera { Placement }
import ../geometry { Point }
import ../paint/frames { turn_handles }
import ./session
import ./viewport

// How near a press has to be to what it takes hold of, in the page's pixels.
const reach = 24.0

// Each grip has where the frame was when it began, so that an interrupted drag can be put back.
pub type Grip =
  | sliding(from: Placement, pressed: Point)
  | turning(from: Placement, pressed: Point)
  | carrying(from: Placement)

data Hold { pointer: Int, grip: Grip }

var hold: Hold? = none

// What a press would take hold of, at the place where the pointer is.
pub var hovered: Grip? = none

pub live grip = @hold?.grip

fn grip_at(spot: Point) -> Grip? {
  if session.stage != :aligning { return none }
  from = try session.loose?.placement
  if turn_handles(from).any(handle => handle.distance_to(spot) <= reach * viewport.pixel) {
    return :turning(from, spot)
  }

  if from.covers(spot) { :sliding(from, spot) } else { none }
}

pub fn press(event: PointerEvent) {
  if event.button != 0 or @hold is not none { return }
  if grip_at(viewport.point_under(event)) is some(found) {
    @hold = Hold { pointer: event.id, grip: found }
  }
}

// A press in the tray lays the frame out, and the same drag can then carry it to its place.
pub fn press_in_tray(frame: Int, event: PointerEvent) {
  if event.button != 0 or @hold is not none { return }
  session.lay_out(frame, viewport.center)
  loose = session.loose else return
  if loose.frame == frame {
    @hold = Hold { pointer: event.id, grip: :carrying(loose.placement) }
  }
}

pub fn move(event: PointerEvent) {
  spot = viewport.point_under(event)
  match @hold {
    none => @hovered = grip_at(spot)
    some(held) => if held.pointer == event.id { drag(held.grip, spot) }
  }
}

fn drag(held: Grip, spot: Point) {
  match held {
    :sliding(from, pressed) =>
      session.move_loose(Placement { ..from, center: from.center.plus(spot.minus(pressed)) })
    :turning(from, pressed) => {
      swept = shortest(from.center.angle_to(spot) - from.center.angle_to(pressed))
      session.move_loose(Placement { ..from, angle: from.angle + swept })
    }
    :carrying(from) => if viewport.is_on_screen(spot) {
      session.move_loose(Placement { ..from, center: spot })
    }
  }
}

fn shortest(angle: F64) -> F64 { angle - tau * ((angle + pi) / tau).floor() }

pub fn lift(event: PointerEvent) {
  held = @hold else return
  if held.pointer != event.id { return }
  @hold = none
  @hovered = none
  is_only_a_click = held.grip is :carrying(from) and session.loose?.placement == from
  if not is_only_a_click { session.drop_loose() }
}

// Puts back whatever is being dragged.
pub fn cancel() {
  held = @hold.take() else return
  match held.grip {
    :sliding(from, _) | :turning(from, _) | :carrying(from) => session.move_loose(from)
  }
}
