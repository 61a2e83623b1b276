import test_tabs { BoundingBox, BrowserTab, css, wait }
import ../census { tally }
import ../family { Relative }
import ../geometry { Point, point }
import ../reels { Reel }
import ../seams { Seams }
import ./player { Player, resume }
import ./samples { long_389, own_cut }

with test_tabs

// A label as the page shows it, in the window's pixels.
data Seen { words: Text, box: BoundingBox, tip: Point }

fn labels_in(tab: BrowserTab) -> List<Seen> {
  (sheet, boxes) = (tab.bounding_box(css("#sheet")), tab.bounding_boxes(css(".tag")))
  var seen = List<Seen>()
  for i, words in tab.texts(css(".tag")) {
    corners = tab.attribute(css(".tails polygon:nth-child({i + 1})"), "points") else ""
    [x, y, ..] = corners.words().list().filter_map(it => it.to_float()) else panic("it has no tail")
    seen.push(Seen { words, box: boxes[i], tip: point(sheet.x + x, sheet.y + y) })
  }

  seen
}

fn middle_of(box: BoundingBox) -> Point { point(box.x + box.width / 2.0, box.y + box.height / 2.0) }

fn expect_all_readable(tab: BrowserTab) {
  (sheet, boxes) = (tab.bounding_box(css("#sheet")), tab.bounding_boxes(css(".tag")))
  controls = tab.bounding_boxes(css(".knot, .wall button"))
  for i, box in boxes {
    expect not (boxes[..i] + controls).any(other => other.overlaps(box))
    expect sheet.x <= box.x and box.x + box.width <= sheet.x + sheet.width
    expect sheet.y <= box.y and box.y + box.height <= sheet.y + sheet.height
    expect not tab.overflows_horizontally(css(".tag:nth-of-type({i + 1})"))
  }
}

test "each label names its relative and can be read, and Biscuit's points to the sliver" {
  set_time_limit(120s)
  tab = resume(long_389, Seams.straight(4)).tab
  tab.resize(1280, 800)
  wait(400ms)
  labels = labels_in(tab)
  expect labels.map(it => it.words).sorted() == [
    "Biscuit cut", "Dad ×2", "Dad ×2", "Grandma cut", "Grandpa cut", "Poppy cut", "Poppy cut",
    "Theo cut", "Uncle Ray cut",
  ]
  expect_all_readable(tab)

  biscuit = labels.first_where(it => it.words == "Biscuit cut") else panic("it's in the list")
  (above, below) = (tab.bounding_box(css("#knot-1-6")), tab.bounding_box(css("#knot-1-8")))
  expect (biscuit.tip.x - middle_of(above).x).abs() < 3.0 and above.y < biscuit.tip.y < below.y
}

// What the label of each figure should say, if it should have one.
fn words_due(player: Player, seams: Seams) -> List<Text?> {
  player.film.figures.map(figure => {
    name = Relative.all[figure.who].title
    copies = tally(player.film.figures, figure.who, seams).whole
    match figure.showing(seams) {
      :cut => some("{name} cut")
      :whole if copies > 1 => some("{name} ×{copies}")
      else => none
    }
  })
}

// The figure that's visible at a point of the window. Two knots give the picture's place and scale.
fn figure_at(player: Player, seams: Seams, pixel: Point) -> Int? {
  top = middle_of(player.tab.bounding_box(css("#knot-0-0")))
  scale = (middle_of(player.tab.bounding_box(css("#knot-0-8"))).y - top.y) / 440.0
  column = F64(seams.knot_column(0, 0)) + (pixel.x - top.x) / scale
  row = (pixel.y - top.y) / scale
  player.film.figures.find_where(figure => figure.silhouette.any(span => {
    (left, right) = seams.band(figure.frame, span.row)
    F64(span.row) <= row <= F64(span.row + 1)
      and F64(max(left, span.from)) <= column <= F64(min(right, span.to))
  }))
}

test "in any window, every label can be read, and points to a visible part of the one it names" {
  set_time_limit(10m)
  (reel, seams) = each(
    (long_389, Seams.straight(4)),
    (long_389, own_cut(:long).1),
    (Reel { length: :medium, number: 5 }, own_cut(:medium).1),
    (Reel { length: :short, number: 112 }, Seams.straight(2)),
  )
  player = resume(reel, seams)
  due = words_due(player, seams)
  for (width, height) in [(1280, 800), (820, 1100), (390, 800), (844, 390)] {
    player.tab.resize(width, height)
    wait(400ms)
    expect_all_readable(player.tab)
    labels = labels_in(player.tab)
    figures = labels.filter_map(it => figure_at(player, seams, it.tip))
    expect figures.map(i => due[i]) == labels.map(it => some(it.words))
    expect Set.of(figures).size == labels.size > 0

    // A phone shows only some of the picture.
    if height > 390 and width > 390 { expect labels.size == due.count(it => it is not none) }
  }
}

test "a press on a label goes through to the seam beside it" {
  set_time_limit(120s)
  player = resume(long_389, Seams.straight(4))
  tab = player.tab
  seam = middle_of(tab.bounding_box(css("#knot-1-0"))).x
  box = tab.bounding_box(css(".tag", text: "Biscuit cut"))
  sheet = tab.bounding_box(css("#sheet"))
  x = seam.clamp(box.x + 2.0, box.x + box.width - 2.0) - sheet.x
  y = middle_of(box).y - sheet.y
  tab.point_at(css("#sheet"), x, y)
  tab.pointer_down()
  tab.point_at(css("#sheet"), x + 40.0, y)
  tab.pointer_up()
  expect List.filled_by(9, knot => player.knot(1, knot)).count(it => it > 190) == 1
}

test "the print has no labels" {
  set_time_limit(120s)
  (reel, seams) = own_cut(:short)
  tab = resume(reel, seams).tab
  tab.click("Cut it again")
  expect tab.count(css(".tag")) > 0
  tab.click("Back to the print")
  expect tab.count(css(".tag, .tails")) == 0
}
