// Steps that a player takes, which the page tests share.
import json
import test_tabs { BrowserTab, TestColor, css, open_blank_tab, open_tab, role, wait }
import ../film { Film, make_film }
import ../geometry { Point, point }
import ../progress { Progress, Shelf }
import ../reels { first_reel }
import ../seams { Seams }
import ./aligning { tray_order }

pub data Player { tab: BrowserTab, film: Film }

pub fn start_aligning() -> Player {
  tab = open_tab("/")
  tab.set_frame_rate(10)
  tab.click("Take the frames")
  wait(200ms)
  Player { tab, film: make_film(first_reel) }
}

pub fn Player.middle(self) -> Point { point(140.0 * F64(@film.cameras.size + 1), 220.0) }

// Where a point of the picture is on the canvas, when all of the sheet is in view. The sheet and
// its pegs take up 120 units on each side of the picture.
pub fn Player.on_screen(self, spot: Point) -> Point {
  box = @tab.bounding_box(css("#sheet"))
  scale = min(box.width / (2.0 * @middle().x + 240.0), box.height / 680.0)
  away = spot.minus(@middle())
  point(box.width / 2.0 + away.x * scale, box.height / 2.0 + away.y * scale)
}

pub fn Player.point_at(self, spot: Point) {
  at = @on_screen(spot)
  @tab.point_at(css("#sheet"), at.x, at.y)
}

pub fn Player.drag(self, from: Point, to: Point) {
  @point_at(from)
  @tab.pointer_down()
  @point_at(to)
  @tab.pointer_up()
}

pub fn Player.color_at(self, spot: Point) -> TestColor {
  at = @on_screen(spot)
  @tab.color_at(css("#picture"), at.x, at.y)
}

pub fn Player.thumbnail(self, frame: Int) -> Text {
  slot = tray_order(@film.reel).find(frame) else panic("no such frame")
  "Frame {["A", "B", "C", "D", "E"][slot]}"
}

pub fn Player.status(self) -> Text { @tab.texts(css(".bench [role=status]")).join("|") }

pub fn Player.progress(self) -> Text { @tab.texts(css(".bench h2 small")).join("|") }

pub fn Player.slide_into_place(self, frame: Int) {
  @tab.click(@thumbnail(frame))
  @drag(@middle(), @film.cameras[frame].center)
}

pub fn Player.pin(self, frame: Int) {
  @slide_into_place(frame)
  @tab.type("Turn", "{(@film.cameras[frame].angle * 57.3).to_fixed(0).replace("-0", "0")}")
}

// Opens the first film with its frames pinned already, as if on an earlier visit.
pub fn start_cutting() -> Player {
  tab = open_blank_tab()
  progress = Progress { reel: first_reel, pins: [true, true, true], seams: Seams.straight(2) }
  tab.store(:local, "shelf", json.encode(Shelf { films: [progress] }))
  tab.visit("/")
  tab.set_frame_rate(5)
  Player { tab, film: make_film(first_reel) }
}

pub fn Player.knot(self, seam: Int, knot: Int) -> Int {
  offset = @tab.attribute(css("#knot-{seam}-{knot}"), "aria-valuenow") else panic("no such knot")
  offset.to_int() else panic("a knot's value isn't a number")
}

pub fn Player.knot_point(self, seam: Int, knot: Int) -> Point {
  point(F64(280 * (seam + 1) + @knot(seam, knot)), F64(55 * knot))
}

pub fn Player.pull(self, seam: Int, knot: Int, offset: Int) {
  from = @knot_point(seam, knot)
  @drag(from, point(F64(280 * (seam + 1) + offset), from.y))
}

pub fn Player.roll_call(self) -> List<Text> { @tab.texts(css(".roll li")) }

// Whether there's any of a hint's blue along a line.
pub fn Player.sees_hint(self, from: Point, to: Point) -> Bool {
  List.filled_by(5, i => @color_at(from.toward(to, F64(i) / 4.0))).any(it => it.b > it.g + 60)
}

pub fn Player.heading(self) -> Text { @tab.texts(css(".bench h2")).join("|") }

// Pulls the knots that are level with the lawn onto the maker's seams, until the picture is
// finished.
pub fn Player.solve(self) {
  for seam, offsets in @film.solution.list {
    for knot in 2..9 {
      if @tab.count(css(".knot")) == 0 { return }
      @pull(seam, knot, offsets[knot])
    }
  }
}
