import random

test "at its shakiest, a frame still covers both of its strips" {
  for across in [-most_drift, most_drift] {
    for down in [-most_drift, most_drift] {
      for angle in [-most_tilt, 0.0, most_tilt] {
        camera = Placement { center: steady_aim(1).moved(across, down), angle }
        corners = [point(280.0, 0.0), point(840.0, 0.0), point(280.0, 440.0), point(840.0, 440.0)]
        expect corners.all(corner => camera.covers(corner))
      }
    }
  }
}

test "a shaky frame covers both of its strips" (seed: Int) {
  var rng = random.new(seed)
  for frame in 0..5 {
    camera = shaky_aim(edit rng, frame)
    for x in [280 * frame, 280 * frame + 560] {
      expect camera.covers(point(F64(x), 0.0)) and camera.covers(point(F64(x), 440.0))
    }
  }
}

test "a frame that's turned on its side covers other points" {
  upright = Placement { center: point(0.0, 0.0), angle: 0.0 }
  sideways = Placement { ..upright, angle: 90.0 * degree }
  expect upright.covers(point(300.0, 0.0)) and not upright.covers(point(0.0, 300.0))
  expect sideways.covers(point(0.0, 300.0)) and not sideways.covers(point(300.0, 0.0))
}
