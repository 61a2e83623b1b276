// The roll call has to be in sight along with the seams, or the player cuts blind.
import test_tabs { BoundingBox, BrowserTab, css, wait }
import ../seams { Seams }
import ./player { resume }
import ./samples { long_389, own_cut }

with test_tabs

fn is_within(box: BoundingBox, outer: BoundingBox) -> Bool {
  (outer.x <= box.x and box.x + box.width <= outer.x + outer.width)
    and (outer.y <= box.y and box.y + box.height <= outer.y + outer.height)
}

fn expect_verdicts_and_a_seam(tab: BrowserTab, width: Int, height: Int) {
  tab.resize(width, height)
  wait(400ms)
  frame = BoundingBox { x: 0.0, y: 0.0, width: F64(width), height: F64(height) }
  (sheet, bench) = (tab.bounding_box(css("#sheet")), tab.bounding_box(css(".bench")))
  words = tab.bounding_boxes(css(".roll b, .roll small"))
  expect words.size == 20 and is_within(sheet, frame)
  for i, box in words {
    expect is_within(box, frame) and is_within(box, bench)
    expect not words[..i].any(other => other.overlaps(box))
  }

  buttons = tab.bounding_boxes(css(".wall button"))
  expect tab.bounding_boxes(css(".knot"))
    .chunks(9)
    .any(
      seam => seam.all(knot => is_within(knot, sheet) and not buttons.any(it => it.overlaps(knot)))
    )
}

test "on a phone that's held sideways, all ten verdicts and a whole seam are in sight at once" {
  set_time_limit(120s)
  tab = resume(long_389, Seams.straight(4)).tab
  expect_verdicts_and_a_seam(tab, 844, 390)
}

test "the same goes for any low window, with the longest verdicts or with a print to go back to" {
  set_time_limit(5m)
  (reel, seams) = own_cut(:long)
  has_print = each(false, true)
  tab = resume(if has_print { reel } else { long_389 }, seams).tab
  if has_print { tab.click("Cut it again") }
  for (width, height) in [(568, 320), (667, 375), (844, 330), (932, 430), (960, 600), (1400, 480)] {
    expect_verdicts_and_a_seam(tab, width, height)
  }
}
