// Lining the frames up on the bedsheet. One frame is loose at a time, and it's pinned once it lies
// where the camera was pointing. Pinning takes up the last of the error, so pinned frames match
// exactly.
import ./camera { Placement }
import ./geometry { Bounds, Point, degree }

pub const slide_tolerance = 16.0
pub const turn_tolerance = 2.5 * degree
pub const most_turn = 25.0 * degree

// A frame this close to its place is one that the player has clearly found the place for.
const near_distance = 70.0

pub data Loose { frame: Int, placement: Placement }

// How well a loose frame matches its place.
pub type Fit = lined_up | needs_turning | needs_sliding | elsewhere

pub fn fit_of(placement: Placement, camera: Placement) -> Fit {
  distance = placement.center.distance_to(camera.center)
  is_level = (placement.angle - camera.angle).abs() <= turn_tolerance
  if is_level and distance <= slide_tolerance { return :lined_up }
  if distance > near_distance { return :elsewhere }
  if is_level { :needs_sliding } else { :needs_turning }
}

pub type Layout { pub readonly pins: List<Bool>, pub readonly loose: Loose? = none }
  claim if @loose is some(loose) { 0 <= loose.frame < @pins.size and not @pins[loose.frame] }

// One frame is pinned already, for the others to be lined up with.
pub fn Layout.new(frame_count: Size) -> Layout {
  claim result.pins.size == frame_count and result.loose is none
  claim if frame_count > 0 { result.pins.count(is_pinned => is_pinned) == 1 }

  Layout { pins: List.filled_by(frame_count, frame => frame == (frame_count - 1) / 2) }
}

pub fn Layout.is_complete(self) -> Bool { @pins.all(is_pinned => is_pinned) }

// Lays a frame on the sheet. Any other loose one goes back to the tray.
pub fn Layout.lay_out(edit self, frame: Int, placement: Placement) {
  claim @pins == old @pins
  claim identical(
    @loose,
    if @pins.get(frame) == false { some(Loose { frame, placement }) } else { old @loose },
  )

  if @pins.get(frame) == false { @loose = Loose { frame, placement } }
}

// The frame's center stays within `reach`, so that it can't be lost off the sheet.
pub fn Layout.move(edit self, to: Placement, reach: Bounds) {
  claim @pins == old @pins and @loose?.frame == (old @loose)?.frame

  loose = @loose else return
  center = Point {
    x: to.center.x.clamp(reach.left, reach.right),
    y: to.center.y.clamp(reach.top, reach.bottom),
  }

  @loose = Loose {
    ..loose,
    placement: Placement { center, angle: to.angle.clamp(-most_turn, most_turn) },
  }
}

// Pins the loose frame if it lines up, and returns whether it did.
pub fn Layout.try_to_pin(edit self, cameras: [Placement]) -> Bool {
  require cameras.size == @pins.size
  claim @pins.size == old @pins.size
  claim result
    == (old @loose is some(loose) and fit_of(loose.placement, cameras[loose.frame]) == :lined_up)
  claim every frame in 0..@pins.size {
    @pins[frame] == ((old @pins)[frame] or (result and (old @loose)?.frame == frame))
  }

  loose = @loose else return false
  if fit_of(loose.placement, cameras[loose.frame]) != :lined_up { return false }
  frame = loose.frame
  @loose = none
  @pins[frame] = true
  true
}
