import test_tabs { BrowserTab, css, open_tab }
import ../reels { Reel }
import ../seams { Seams }
import ./player { resume, start_cutting }
import ./samples { own_cut }

with test_tabs

// Drags the mouse sideways, in the sheet's own pixels.
fn drag(tab: BrowserTab, from: F64, to: F64, level: F64) {
  tab.point_at(css("#sheet"), from, level)
  tab.pointer_down()
  tab.point_at(css("#sheet"), to, level)
  tab.pointer_up()
}

test "on a phone the sheet starts zoomed in, and a finger pans it or pulls a seam" {
  set_time_limit(120s)
  player = start_cutting()
  tab = player.tab
  tab.resize(390, 800)
  expect not tab.overflows_horizontally(css("html"))
  before = tab.bounding_box(css("#knot-0-4"))
  expect (tab.bounding_box(css("#knot-1-4")).x - before.x - 280.0 * 0.68).abs() < 1.0

  tab.finger_down(css("#sheet"), 195.0, 200.0)
  tab.finger_move(css("#sheet"), 275.0, 200.0)
  tab.finger_up()
  after = tab.bounding_box(css("#knot-0-4"))
  expect 70.0 < after.x - before.x <= 80.5 and player.knot(0, 4) == 140

  tab.finger_down(css("#knot-0-4"), 6.0, 6.0)
  tab.finger_move(css("#knot-0-4"), 40.0, 6.0)
  tab.finger_up()
  expect 187 <= player.knot(0, 4) <= 193
}

test "a second finger puts the knot back, and pinches" {
  set_time_limit(120s)
  player = start_cutting()
  tab = player.tab
  at = player.on_screen(player.knot_point(0, 4))
  tab.finger_down(css("#sheet"), at.x, at.y)
  tab.finger_move(css("#sheet"), at.x + 40.0, at.y)
  expect player.knot(0, 4) > 140 and tab.is_disabled("Zoom out")
  tab.finger_down(css("#sheet"), at.x + 140.0, at.y, finger: 2)
  tab.finger_move(css("#sheet"), at.x + 220.0, at.y, finger: 2)
  tab.finger_up(finger: 2)
  tab.finger_up()
  expect player.knot(0, 4) == 140 and tab.is_enabled("Zoom out") and tab.is_disabled("Undo")
}

test "a knot that's off the screen comes into view when it gets the focus" {
  set_time_limit(120s)
  player = start_cutting()
  player.tab.resize(390, 800)
  player.tab.click("Zoom in")
  player.tab.click("Zoom in")
  expect player.tab.bounding_box(css("#knot-1-4")).x > 390.0
  player.tab.focus(css("#knot-1-4"))
  expect 0.0 < player.tab.bounding_box(css("#knot-1-4")).x < 390.0
}

test "a knot that's half off the screen follows the mouse" {
  set_time_limit(120s)
  player = start_cutting()
  tab = player.tab
  tab.resize(390, 800)

  // This pans the sheet until the middle of the knot is two pixels past the left edge.
  knot = tab.bounding_box(css("#knot-0-4"))
  level = knot.y + knot.height / 2.0 - tab.bounding_box(css("#sheet")).y
  drag(tab, 195.0, 193.0 - knot.x - knot.width / 2.0, level)
  drag(tab, 2.0, 2.0 + 50.0 * 0.68, level)
  expect player.knot(0, 4) == 190
}

test "the sheet keeps its size when the first cut shortens the advice" {
  set_time_limit(120s)
  tab = start_cutting().tab
  tab.resize(660, 900)
  before = tab.bounding_box(css("#sheet"))
  tab.press_in(css("#knot-0-4"), "right")
  expect tab.bounding_box(css("#sheet")) == before
}

// Takes hold of a knot by a point of the sheet, pulls it, and puts it back.
fn pull_and_watch(tab: BrowserTab, x: F64, y: F64) {
  still = (tab.bounding_box(css("#sheet")), tab.bounding_box(css("#knot-0-0")))
  tab.point_at(css("#sheet"), x, y)
  tab.pointer_down()
  tab.point_at(css("#sheet"), if x < 100.0 { x + 15.0 } else { x - 15.0 }, y)
  expect tab.count(css(".knot.held")) == 1
  expect (tab.bounding_box(css("#sheet")), tab.bounding_box(css("#knot-0-0"))) == still
  tab.press("escape")
  tab.pointer_up()
}

test "in a window of any width, nothing but the seam moves while a knot is pulled" {
  set_time_limit(5m)
  tab = resume(Reel { length: :medium, number: 5 }, Seams.straight(3)).tab
  for width in 321..1300 by 40 {
    tab.resize(width, 900)
    sheet = tab.bounding_box(css("#sheet"))
    pull_and_watch(tab, sheet.width / 2.0, sheet.height / 2.0)
  }
}

test "nor does anything else move when the bench also has Back to the print" {
  set_time_limit(5m)
  (reel, seams) = own_cut(:medium)
  tab = resume(reel, seams).tab
  tab.click("Cut it again")
  for width in 321..1300 by 64 {
    tab.resize(width, 900)
    sheet = tab.bounding_box(css("#sheet"))
    pull_and_watch(tab, sheet.width / 2.0, sheet.height / 2.0)
  }
}

test "the sheet keeps still when a knot is pulled at any edge of the screen" {
  set_time_limit(3m)
  (across, down) = each((-1.0, 0.0), (1.0, 0.0), (0.0, -1.0), (0.0, 1.0))
  tab = resume(Reel { length: :medium, number: 5 }, Seams.straight(3)).tab
  tab.resize(390, 800)
  for _ in 0..2 { tab.click("Zoom in") }

  // The knot in the middle of the picture is scrolled to two pixels past the edge.
  sheet = tab.bounding_box(css("#sheet"))
  (x, y) = (sheet.width / 2.0, sheet.height / 2.0)
  tab.scroll_by(css("#sheet"), -across * (x + 2.0), -down * (y + 2.0))
  pull_and_watch(tab, x + across * (x - 2.0), y + down * (y - 2.0))
}

test "all five frames of a long film can be reached on a phone" {
  set_time_limit(120s)
  tab = open_tab("/?film=long-7")
  tab.resize(360, 740)
  tab.click("Take the frames")
  boxes = tab.bounding_boxes(css(".strip button"))
  expect boxes.size == 5 and boxes.all(box => box.x >= 0.0 and box.x + box.width <= 360.0)
}

test "in a window of any width, high or low, the header's parts and the zoom buttons keep apart" {
  set_time_limit(5m)
  tab = start_cutting().tab
  height = each(340, 900)
  for width in (if height < 400 { 561 } else { 321 })..1100 by 16 {
    tab.resize(width, height)
    boxes =
      tab.bounding_boxes(css(".steps, header button, .wall button")).filter(it => it.width > 0.0)
    expect not tab.overflows_horizontally(css("html"))
    for i, box in boxes { expect not boxes[..i].any(other => other.overlaps(box)) }
  }
}
