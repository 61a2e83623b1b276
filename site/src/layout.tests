import random
import ./camera { shaky_aim }
import ./garden { picture_bounds }
import ./geometry { point }
import ./reels { Reel }

const reach = Bounds { left: 0.0, top: 0.0, right: 1000.0, bottom: 400.0 }
const cameras = [at(280.0, 220.0, 3.0), at(560.0, 220.0, 0.0), at(840.0, 220.0, -3.0)]

fn at(x: F64, y: F64, degrees: F64) -> Placement {
  Placement { center: point(x, y), angle: degrees * degree }
}

test "a frame has to be both in its place and at its angle" {
  expect fit_of(at(292.0, 230.0, 1.0), cameras[0]) == :lined_up
  expect fit_of(at(292.0, 232.0, 3.0), cameras[0]) == :needs_sliding
  expect fit_of(at(280.0, 220.0, 0.0), cameras[0]) == :needs_turning
  expect fit_of(at(280.0, 220.0, 6.0), cameras[0]) == :needs_turning
  expect fit_of(at(400.0, 220.0, 3.0), cameras[0]) == :elsewhere
}

test "a frame lines up within 16 cells and two and a half degrees, on either side" {
  for side in [-1.0, 1.0] {
    expect fit_of(at(560.0 + 15.9 * side, 220.0, 2.4 * side), cameras[1]) == :lined_up
    expect fit_of(at(560.0 + 16.1 * side, 220.0, 0.0), cameras[1]) == :needs_sliding
    expect fit_of(at(560.0, 220.0 + 16.1 * side, 0.0), cameras[1]) == :needs_sliding
    expect fit_of(at(560.0, 220.0, 2.6 * side), cameras[1]) == :needs_turning
  }
}

test "however the camera shook, each frame can be moved to its place, and fits no other" (
  reel: Reel,
) {
  var rng = random.new(reel.seed())
  aims = List.filled_by(reel.length.frame_count, frame => shaky_aim(edit rng, frame))
  for frame in 0..aims.size {
    for place, aim in aims {
      var layout = Layout { pins: List.filled(aims.size, false) }
      layout.lay_out(frame, at(0.0, 0.0, 0.0))
      layout.move(aim, picture_bounds(reel))
      expect layout.try_to_pin(aims) == (place == frame)
    }
  }
}

test "a frame isn't pinned in another frame's place" {
  var layout = Layout(3)
  layout.lay_out(0, cameras[2])
  expect not layout.try_to_pin(cameras)
  layout.move(cameras[0], reach)
  expect layout.try_to_pin(cameras)
  expect layout.pins == [true, true, false] and layout.loose is none and not layout.is_complete()
  layout.lay_out(2, cameras[2])
  expect layout.try_to_pin(cameras) and layout.is_complete()
}

test "a pinned frame can't be picked up again" {
  var layout = Layout(3)
  layout.lay_out(1, cameras[0])
  expect layout.loose is none
}

test "a loose frame can't be lost off the sheet, or turned upside down" {
  var layout = Layout(3)
  layout.lay_out(0, cameras[0])
  layout.move(at(-900.0, 900.0, 170.0), reach)
  expect layout.loose?.placement == at(0.0, 400.0, 25.0)
}
