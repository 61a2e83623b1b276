import test_tabs { css, wait }
import ../geometry { point }
import ./player { start_aligning }

with test_tabs

test "a frame is pinned once it has been both slid and turned by a corner" {
  set_time_limit(120s)
  player = start_aligning()
  camera = player.film.cameras[0]
  expect player.progress() == "1 of 3 pinned" and player.tab.is_disabled(player.thumbnail(1))
  expect player.color_at(point(20.0, 400.0)).r > 200  // This is bare sheet.

  player.slide_into_place(0)
  expect player.status().starts_with("That's the place") and player.progress() == "1 of 3 pinned"

  // This frame lands 9 degrees clockwise of its angle.
  handle = point(-291.0, 236.0)
  player.drag(camera.place(handle.turned(9.0 * degree)), camera.place(handle))
  expect player.progress() == "2 of 3 pinned" and player.tab.is_disabled(player.thumbnail(0))
  wait(1s)
  expect player.color_at(point(20.0, 400.0)).r < 180
}

test "a frame at the right angle in the wrong place stays loose" {
  set_time_limit(120s)
  player = start_aligning()
  camera = player.film.cameras[0]
  player.tab.click(player.thumbnail(0))
  player.tab.scroll_by(css("#sheet"), 0.0, -100.0)
  for _ in 0..5 { player.tab.press("q") }
  player.drag(player.middle(), camera.center.moved(30.0, 0.0))
  expect player.status().starts_with("The angle is right") and player.progress() == "1 of 3 pinned"
  player.tab.press("left")
  player.tab.press("left")
  expect player.progress() == "2 of 3 pinned"
}

test "a frame can be dragged straight out of the strip" {
  set_time_limit(120s)
  player = start_aligning()
  player.tab.hover(player.thumbnail(2))
  player.tab.pointer_down()
  player.point_at(player.film.cameras[2].center)
  player.tab.pointer_up()
  expect player.status().starts_with("That's the place")
}

test "picking a second frame puts the first one back" {
  set_time_limit(120s)
  player = start_aligning()
  player.slide_into_place(0)
  player.pin(2)
  expect player.progress() == "2 of 3 pinned" and player.tab.is_enabled(player.thumbnail(0))
  expect player.tab.count(css(".strip [aria-pressed=true]")) == 0
}

test "Escape or an interrupted touch puts a dragged frame back, and doesn't pin it" {
  set_time_limit(120s)
  player = start_aligning()
  place = player.film.cameras[0].center
  player.tab.click(player.thumbnail(0))
  for _ in 0..6 { player.tab.press("q") }
  player.point_at(player.middle())
  player.tab.pointer_down()
  player.point_at(place)
  player.tab.press("escape")
  player.tab.pointer_up()
  expect player.progress() == "1 of 3 pinned"

  (from, to) = (player.on_screen(player.middle()), player.on_screen(place))
  player.tab.finger_down(css("#sheet"), from.x, from.y)
  player.tab.finger_move(css("#sheet"), to.x, to.y)
  player.tab.cancel_touch()
  expect player.progress() == "1 of 3 pinned"

  player.drag(player.middle(), place)
  expect player.progress() == "2 of 3 pinned"
}

test "a hint outlines the place of the loose frame, and only that frame's" {
  set_time_limit(120s)
  player = start_aligning()
  edge = player.film.cameras[0].corners()
  (from, to) = (edge[0].toward(edge[3], 0.5), edge[0].toward(edge[3], 0.53))
  expect player.tab.is_disabled("Hint")
  player.tab.click(player.thumbnail(0))
  expect not player.sees_hint(from, to)
  player.tab.click("Hint")
  expect player.sees_hint(from, to) and player.tab.is_disabled("Hint")
  player.tab.click(player.thumbnail(2))
  expect not player.sees_hint(from, to) and player.tab.is_enabled("Hint")
}
