const sheet = Bounds { left: 0.0, top: 0.0, right: 1000.0, bottom: 500.0 }
const screen = Screen { width: 400.0, height: 600.0 }

test "zoomed all the way out, the sheet is centered" {
  lost = Zoom { center: point(-900.0, 9000.0), scale: 0.001 }
  expect lost.kept_within(sheet, screen) == Zoom { center: point(500.0, 250.0), scale: 0.4 }
}

test "zoomed in, the screen stops at the edge of the sheet" {
  zoom = Zoom { center: point(-900.0, 9000.0), scale: 2.0 }.kept_within(sheet, screen)
  expect zoom.to_screen(point(0.0, 500.0), screen) == point(0.0, 600.0)
  expect zoom.to_picture(point(400.0, 0.0), screen) == point(200.0, 200.0)
}
