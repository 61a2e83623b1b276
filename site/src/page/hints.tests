// What the page says has to be in sight, on a phone too.
import test_tabs { BrowserTab, TestColor, css, wait }
import ../geometry { Bounds, Point, point }
import ../seams { Seams }
import ../shapes { whole }
import ./likeness { difference }
import ./player { Player, resume, start_aligning }
import ./samples { long_389 }

with test_tabs

fn is_dash(tab: BrowserTab, at: Point) -> Bool {
  blue = TestColor { r: 31, g: 95, b: 224, a: 255 }
  difference(tab.color_at(css("#picture"), at.x, at.y), blue) <= 40
}

// The part of the canvas that's in the window, in the canvas's own pixels.
fn in_sight(tab: BrowserTab, height: Int) -> Bounds {
  sheet = tab.bounding_box(css("#sheet"))
  bottom = min(sheet.height, F64(height) - sheet.y)
  Bounds { left: 0.0, top: max(0.0, -sheet.y), right: sheet.width, bottom }
}

// Where the maker's seam is on the canvas. Two knots give the picture's place and scale.
fn dashes_of(player: Player, seam: Int) -> List<Point> {
  sheet = player.tab.bounding_box(css("#sheet"))
  (top, bottom) =
    (player.tab.bounding_box(css("#knot-0-0")), player.tab.bounding_box(css("#knot-0-8")))
  origin = point(top.x + top.width / 2.0 - sheet.x, top.y + top.height / 2.0 - sheet.y)
  scale = (bottom.y - top.y) / 440.0
  List.filled_by(9, knot => {
    column = player.film.solution.knot_column(seam, knot) - 420
    origin.moved(F64(column) * scale, F64(55 * knot) * scale)
  })
}

fn expect_each_seam_shown(player: Player, height: Int) {
  for seam in 0..player.film.reel.seam_count() {
    player.tab.click("Hint")
    wait(400ms)
    dashes = dashes_of(player, seam)
    expect in_sight(player.tab, height).contains(Bounds.around(dashes))
    expect List
      .filled_by(8, i => dashes[0].toward(dashes[1], F64(i) / 16.0))
      .any(it => is_dash(player.tab, it))
    expect player.tab.is_disabled("Straighten") and player.tab.is_disabled("Undo")
  }
}

test "on a phone, each hint's dashes are on the screen from top to bottom, and no knot moves" {
  set_time_limit(120s)
  player = resume(long_389, Seams.straight(4))
  player.tab.resize(390, 800)
  expect_each_seam_shown(player, 800)
}

// The page scrolls in the first two of these, and the last is zoomed in until the picture won't
// fit.
fn any_view(tab: BrowserTab) -> Int {
  (width, height, zooms) = each((320, 480, 0), (844, 390, 0), (390, 800, 0), (1280, 800, 2))
  tab.resize(width, height)
  wait(400ms)
  for _ in 0..zooms { tab.click("Zoom in") }
  height
}

test "in any window and at any zoom, a hint brings its seam into view" {
  set_time_limit(5m)
  player = resume(long_389, Seams.straight(4))
  expect_each_seam_shown(player, any_view(player.tab))
}

// The first point of a line that a dash crosses. A second line beside it sees past the gaps.
fn first_dash(tab: BrowserTab, from: Point, to: Point) -> Point? {
  steps = whole(from.distance_to(to) / 2.0)
  beside = point(0.0, 7.0).turned(from.angle_to(to))
  List
    .filled_by(steps, i => from.toward(to, F64(i) / F64(steps)))
    .first_where(it => is_dash(tab, it) or is_dash(tab, it.plus(beside)))
}

test "in any window and at any zoom, a hint brings the loose frame's place into view" {
  set_time_limit(10m)
  player = start_aligning(reel: long_389)
  height = any_view(player.tab)
  player.tab.click(player.thumbnail(0))
  player.tab.click("Hint")
  wait(400ms)

  // The first frame's place is left of the loose one, which covers its fourth side.
  sight = in_sight(player.tab, height).grown(-1.0)
  middle = sight.center()
  side = first_dash(player.tab, point(sight.left, middle.y), middle) else panic("no left side")
  for edge in [sight.top, sight.bottom] {
    x = side.x + 30.0
    expect first_dash(player.tab, point(x, edge), point(x, middle.y)) is not none
  }
}
