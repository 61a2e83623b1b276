import test_tabs { BoundingBox, BrowserTab, css, wait }
import ../geometry { Point, point }
import ../reels { Reel }
import ../seams { Seams }
import ./player { resume }

with test_tabs

const long_389 = Reel { length: :long, number: 389 }

// A label as the page shows it, in the window's pixels.
data Seen { words: Text, box: BoundingBox, tip: Point }

fn labels_in(tab: BrowserTab) -> List<Seen> {
  (sheet, boxes) = (tab.bounding_box(css("#sheet")), tab.bounding_boxes(css(".tag")))
  var seen = List<Seen>()
  for i, words in tab.texts(css(".tag")) {
    corners = tab.attribute(css(".tails polygon:nth-child({i + 1})"), "points") else ""
    [x, y, ..] = corners.words().list().filter_map(it => it.to_float()) else panic("it has no tail")
    seen.push(Seen { words, box: boxes[i], tip: point(sheet.x + x, sheet.y + y) })
  }

  seen
}

fn middle_of(box: BoundingBox) -> Point { point(box.x + box.width / 2.0, box.y + box.height / 2.0) }

fn expect_all_readable(tab: BrowserTab) {
  (sheet, boxes) = (tab.bounding_box(css("#sheet")), tab.bounding_boxes(css(".tag")))
  controls = tab.bounding_boxes(css(".knot, .wall button"))
  for i, box in boxes {
    expect not (boxes[..i] + controls).any(other => other.overlaps(box))
    expect sheet.x <= box.x and box.x + box.width <= sheet.x + sheet.width
    expect sheet.y <= box.y and box.y + box.height <= sheet.y + sheet.height
    expect not tab.overflows_horizontally(css(".tag:nth-of-type({i + 1})"))
  }
}

test "each label names its relative and can be read, and Biscuit's points to the sliver" {
  set_time_limit(120s)
  tab = resume(long_389, Seams.straight(4)).tab
  tab.resize(1280, 800)
  wait(400ms)
  labels = labels_in(tab)
  expect labels.map(it => it.words).sorted() == [
    "Biscuit cut", "Dad ×2", "Dad ×2", "Grandma cut", "Grandpa cut", "Poppy cut", "Poppy cut",
    "Theo cut", "Uncle Ray cut",
  ]
  expect_all_readable(tab)

  biscuit = labels.first_where(it => it.words == "Biscuit cut") else panic("it's in the list")
  (above, below) = (tab.bounding_box(css("#knot-1-6")), tab.bounding_box(css("#knot-1-8")))
  expect (biscuit.tip.x - middle_of(above).x).abs() < 3.0 and above.y < biscuit.tip.y < below.y
}
