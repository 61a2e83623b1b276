// The keyboard has to be able to do whatever the mouse can.
import test_tabs { BrowserTab, TestColor, css, wait }
import ../game { Stage }
import ./player { resume, start_aligning, start_cutting }
import ./samples { own_cut }

with test_tabs

// Whether the middle of an element is in view.
fn is_on_sheet(tab: BrowserTab, target: Str) -> Bool {
  (box, sheet) = (tab.bounding_box(target), tab.bounding_box(css("#sheet")))
  (x, y) = (box.x + box.width / 2.0 - sheet.x, box.y + box.height / 2.0 - sheet.y)
  0.0 <= x <= sheet.width and 0.0 <= y <= sheet.height
}

test "a knot that's moved by the keys doesn't leave the screen" {
  set_time_limit(120s)
  tab = start_cutting().tab
  tab.resize(600, 800)
  for _ in 0..3 { tab.press_in("Zoom in", "enter") }
  tab.focus(css("#knot-0-4"))
  for _ in 0..6 { tab.press("shift+left") }
  expect is_on_sheet(tab, css("#knot-0-4"))
}

test "the keys pan a sheet that's zoomed in" {
  set_time_limit(120s)
  tab = start_cutting().tab
  tab.press_in("Zoom in", "enter")
  before = tab.bounding_box(css("#knot-0-4"))
  for key in ["a", "w"] { tab.press(key) }
  after = tab.bounding_box(css("#knot-0-4"))
  expect after.x > before.x and after.y > before.y
  for key in ["d", "s"] { tab.press(key) }
  back = tab.bounding_box(css("#knot-0-4"))
  expect (back.x - before.x).abs() < 0.1 and (back.y - before.y).abs() < 0.1
}

test "the keys move a knot by one cell, for a gap that's narrower than their usual step" {
  set_time_limit(120s)
  player = start_cutting()
  player.tab.press_in(css("#knot-0-4"), ".")
  expect player.knot(0, 4) == 141
  for _ in 0..2 { player.tab.press(",") }
  expect player.knot(0, 4) == 139
}

// What the canvas shows along a slanting line.
fn view_of(tab: BrowserTab) -> List<TestColor> {
  List.filled_by(6, i => tab.color_at(css("#picture"), 20.0 + 110.0 * F64(i), 20.0 + 50.0 * F64(i)))
}

fn zoomed_in(stage: Stage) -> BrowserTab {
  (reel, seams) = own_cut(:short)
  tab = match stage {
    :aligning => start_aligning().tab
    :cutting => start_cutting().tab
    else => resume(reel, seams).tab
  }

  tab.resize(600, 800)
  wait(2s)
  for _ in 0..2 { tab.press_in("Zoom in", "enter") }
  tab
}

test "at every stage, the keys reach the same corners of the sheet as the wheel does" {
  set_time_limit(5m)
  tab = zoomed_in(each(:aligning, :cutting, :finished))
  for (keys, way) in [(["a", "w"], -1.0), (["d", "s"], 1.0)] {
    start = view_of(tab)
    for key in keys {
      for _ in 0..18 { tab.press(key) }
    }

    reached = view_of(tab)
    tab.scroll_by(css("#sheet"), 5000.0 * way, 5000.0 * way)
    expect reached != start and view_of(tab) == reached
  }
}

test "whatever keys move it, the knot that has the focus stays in view" {
  set_time_limit(5m)
  tab = zoomed_in(:cutting)
  tab.focus(css("#knot-0-4"))
  for key in ["shift+left", "up", "shift+right", "shift+right", "down", "shift+left", "left", ","] {
    for _ in 0..6 {
      tab.press(key)
      expect is_on_sheet(tab, css(".knot:focus"))
    }
  }
}

test "a frame that's slid by the keys stays in view" {
  set_time_limit(5m)
  tab = zoomed_in(:aligning)
  without_frame = view_of(tab)
  tab.press_in("Frame A", "enter")
  for _ in 0..38 { tab.press("left") }

  // It has left the pinned frame behind, so any grass is its own.
  grass = tab.color_at(css("#picture"), 300.0, 420.0)
  expect view_of(tab) != without_frame and grass.g > grass.r
}
