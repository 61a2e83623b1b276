// The keyboard has to be able to do whatever the mouse can.
import test_tabs { BrowserTab, css }
import ./player { start_cutting }

with test_tabs

// Whether the middle of an element is in view.
fn is_on_sheet(tab: BrowserTab, target: Str) -> Bool {
  (box, sheet) = (tab.bounding_box(target), tab.bounding_box(css("#sheet")))
  (x, y) = (box.x + box.width / 2.0 - sheet.x, box.y + box.height / 2.0 - sheet.y)
  0.0 <= x <= sheet.width and 0.0 <= y <= sheet.height
}

test "a knot that's moved by the keys doesn't leave the screen" {
  set_time_limit(120s)
  tab = start_cutting().tab
  tab.resize(600, 800)
  for _ in 0..3 { tab.press_in("Zoom in", "enter") }
  tab.focus(css("#knot-0-4"))
  for _ in 0..6 { tab.press("shift+left") }
  expect is_on_sheet(tab, css("#knot-0-4"))
}

test "the keys pan a sheet that's zoomed in" {
  set_time_limit(120s)
  tab = start_cutting().tab
  tab.press_in("Zoom in", "enter")
  before = tab.bounding_box(css("#knot-0-4"))
  for key in ["a", "w"] { tab.press(key) }
  after = tab.bounding_box(css("#knot-0-4"))
  expect after.x > before.x and after.y > before.y
  for key in ["d", "s"] { tab.press(key) }
  back = tab.bounding_box(css("#knot-0-4"))
  expect (back.x - before.x).abs() < 0.1 and (back.y - before.y).abs() < 0.1
}

test "the keys move a knot by one cell, for a gap that's narrower than their usual step" {
  set_time_limit(120s)
  player = start_cutting()
  player.tab.press_in(css("#knot-0-4"), ".")
  expect player.knot(0, 4) == 141
  for _ in 0..2 { player.tab.press(",") }
  expect player.knot(0, 4) == 139
}
