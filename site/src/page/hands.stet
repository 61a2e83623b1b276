// What the pointer does on the sheet.
import math { pi, tau }
import extra/gestures
import ../camera { Placement }
import ../geometry { Point }
import ../paint/frames { turn_handles }
import ../pull { Pull, is_near, pull_at }
import ./hints
import ./session
import ./viewport

// How near a press has to be to what it takes hold of, in the page's pixels.
const reach = 22.0

// A grip on a frame has where it was at first, so that an interrupted drag can be put back.
pub type Grip =
  | sliding(from: Placement, pressed: Point)
  | turning(from: Placement, pressed: Point)
  | carrying(from: Placement)
  | pulling(Pull)

data Hold { pointer: Int, grip: Grip, has_pulled: Bool = false }

var hold: Hold? = none
var pointers = gestures.Pointers.new()
var resting_at: Point? = none

pub live grip = @hold?.grip

// What the pointer is holding, or else what a press would take hold of.
pub live within_reach = @grip else if @resting_at is some(spot) { grip_at(spot) } else { none }

fn grip_at(spot: Point) -> Grip? {
  match session.stage {
    :aligning => grip_on_frame(try session.loose?.placement, spot)
    :cutting => :pulling(try pull_at(session.game.seams, spot, reach * viewport.pixel))
    :watching | :finished => none
  }
}

fn grip_on_frame(from: Placement, spot: Point) -> Grip? {
  if turn_handles(from).any(handle => handle.distance_to(spot) <= reach * viewport.pixel) {
    return :turning(from, spot)
  }

  if from.covers(spot) { :sliding(from, spot) } else { none }
}

// A press on nothing pans the sheet. A second finger puts back what the first was holding, and
// begins a pinch.
pub fn press(event: PointerEvent) {
  if event.button != 0 { return }
  @pointers.press(event)
  if @pointers.count() > 1 or @hold is not none { return cancel() }
  found = grip_at(viewport.point_under(event)) else return
  if found is :pulling(_) { session.begin_pull() }
  @hold = Hold { pointer: event.id, grip: found }
}

// A press in the tray lays the frame out, and the same drag can then carry it to its place.
pub fn press_in_tray(frame: Int, event: PointerEvent) {
  if event.button != 0 or @hold is not none { return }
  session.lay_out(frame, viewport.zoom.center)
  loose = session.loose else return
  if loose.frame == frame {
    @hold = Hold { pointer: event.id, grip: :carrying(loose.placement) }
  }
}

pub fn move(event: PointerEvent) {
  spot = viewport.point_under(event)
  @resting_at = spot
  motion = @pointers.move(event)
  match @hold {
    some(held) => if held.pointer == event.id { drag(held, spot) }
    none => if motion is some(pan) { viewport.follow(pan) }
  }
}

pub fn leave() { @resting_at = none }

fn drag(held: Hold, spot: Point) {
  match held.grip {
    :sliding(from, pressed) =>
      session.move_loose(Placement { ..from, center: from.center.plus(spot.minus(pressed)) })
    :turning(from, pressed) => {
      swept = shortest(from.center.angle_to(spot) - from.center.angle_to(pressed))
      session.move_loose(Placement { ..from, angle: from.angle + swept })
    }
    :carrying(from) => if viewport.is_on_screen(spot) {
      session.move_loose(Placement { ..from, center: spot })
    }
    :pulling(so_far) => {
      var pull = so_far
      session.pull_to(edit pull, spot)
      @hold = Hold { ..held, grip: :pulling(pull), has_pulled: true }
    }
  }
}

fn shortest(angle: F64) -> F64 { angle - tau * ((angle + pi) / tau).floor() }

pub fn lift(event: PointerEvent) {
  @pointers.lift(event)
  held = @hold else return
  if held.pointer != event.id { return }
  match held.grip {
    :sliding(_, _) | :turning(_, _) => session.drop_loose()
    // A frame that was only clicked in the tray hasn't been tried anywhere yet.
    :carrying(from) => if session.loose?.placement != from { session.drop_loose() }
    :pulling(pull) => {
      if held.has_pulled { snap_to_hint(pull) }
      session.end_pull()
    }
  }

  @hold = none
}

// Some pictures leave no room for error. But a print that the player has made is left as it is.
fn snap_to_hint(pull: Pull) {
  place = hints.place_of(pull.seam, pull.knot) else return
  column = session.game.seams.knot_column(pull.seam, pull.knot)
  if is_near(column, place, viewport.zoom.scale) and not session.would_print {
    session.bend(pull.seam, pull.knot, place)
  }
}

pub fn interrupt(event: PointerEvent) {
  @pointers.cancel(event)
  cancel()
}

// Puts back whatever is being dragged.
pub fn cancel() {
  held = @hold.take() else return
  match held.grip {
    :sliding(from, _) | :turning(from, _) | :carrying(from) => session.move_loose(from)
    :pulling(_) => session.cancel_pull()
  }
}
