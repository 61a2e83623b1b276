// Steps that a player takes, which the page tests share.
import json
import test_tabs { BrowserTab, TestColor, css, open_blank_tab, open_tab, role, wait }
import ../film { Film, make_film }
import ../geometry { Point, point }
import ../progress { Progress, Shelf }
import ../reels { Length, Reel, first_reel }
import ../seams { Seam, Seams }
import ./aligning { tray_order }

pub data Player { tab: BrowserTab, film: Film }

pub fn start_aligning(reel: Reel = first_reel) -> Player {
  tab = open_tab("/?film={reel.code()}")
  tab.set_frame_rate(10)
  tab.click("Take the frames")
  wait(200ms)
  Player { tab, film: make_film(reel) }
}

pub fn Player.middle(self) -> Point { point(140.0 * F64(@film.cameras.size + 1), 220.0) }

// Where a point of the picture is on the canvas, when all of the sheet is in view. The sheet and
// its pegs take up 120 units on each side of the picture.
pub fn Player.on_screen(self, spot: Point) -> Point {
  box = @tab.bounding_box(css("#sheet"))
  scale = min(box.width / (2.0 * @middle().x + 240.0), box.height / 680.0)
  away = spot.minus(@middle())
  point(box.width / 2.0 + away.x * scale, box.height / 2.0 + away.y * scale)
}

pub fn Player.point_at(self, spot: Point) {
  at = @on_screen(spot)
  @tab.point_at(css("#sheet"), at.x, at.y)
}

pub fn Player.drag(self, from: Point, to: Point) {
  @point_at(from)
  @tab.pointer_down()
  @point_at(to)
  @tab.pointer_up()
}

pub fn Player.color_at(self, spot: Point) -> TestColor {
  at = @on_screen(spot)
  @tab.color_at(css("#picture"), at.x, at.y)
}

pub fn Player.thumbnail(self, frame: Int) -> Text {
  slot = tray_order(@film.reel).find(frame) else panic("no such frame")
  "Frame {["A", "B", "C", "D", "E"][slot]}"
}

pub fn Player.status(self) -> Text { @tab.texts(css(".bench [role=status]")).join("|") }

pub fn Player.progress(self) -> Text { @tab.texts(css(".bench h2 small")).join("|") }

pub fn Player.slide_into_place(self, frame: Int) {
  @tab.click(@thumbnail(frame))
  @drag(@middle(), @film.cameras[frame].center)
}

pub fn Player.pin(self, frame: Int) {
  @slide_into_place(frame)
  @tab.type("Turn", "{(@film.cameras[frame].angle * 57.3).to_fixed(0).replace("-0", "0")}")
}

// Opens the first film with its frames pinned already, as if on an earlier visit.
pub fn start_cutting() -> Player { resume(first_reel, Seams.straight(2)) }

// Opens a film with its frames pinned, and these seams cut.
pub fn resume(reel: Reel, seams: Seams) -> Player {
  tab = open_blank_tab()
  tab.store(:local, "shelf", json.encode(Shelf { films: [all_pinned(reel, seams)] }))
  tab.visit("/")
  tab.set_frame_rate(5)
  Player { tab, film: make_film(reel) }
}

pub const short_26 = Reel { length: :short, number: 26 }

// These make its three pictures.
pub const cut_a = Seams {
  list: [[245, 245, 245, 62, 62, 62, 234, 234, 234], [196, 196, 58, 58, 188, 188, 91, 91, 91]],
}

pub const cut_b = Seams {
  list: [[140, 140, 140, 66, 43, 50, 60, 61, 140], [140, 140, 140, 133, 79, 77, 219, 218, 132]],
}

pub const cut_c = Seams {
  list: [[140, 140, 140, 118, 138, 133, 60, 61, 140], [140, 140, 26, 6, 7, 77, 219, 218, 132]],
}

// Opens a film in a new tab, with whatever the browser has saved.
pub fn open_film(reel: Reel, browser: Str = "tab") -> Player {
  tab = open_tab("/?film={reel.code()}", browser: browser)
  tab.set_frame_rate(5)
  Player { tab, film: make_film(reel) }
}

pub fn all_pinned(reel: Reel, seams: Seams) -> Progress {
  Progress { reel, pins: List.filled(reel.length.frame_count, true), seams }
}

// Saves these films, as if on an earlier visit.
pub fn save_earlier(films: List<Progress>) {
  tab = open_blank_tab()
  tab.store(:local, "shelf", json.encode(Shelf { films }))
  tab.close()
}

// A finished picture of film no. 3 that isn't the maker's. It takes some people from other frames.
pub fn own_cut(length: Length) -> (Reel, Seams) {
  list: List<Seam> = match length {
    :short => [
      [110, 280, 140, 130, 130, 200, 280, 280, 100],
      [20, 170, 160, 160, 160, 110, 110, 110, 110],
    ]
    :medium => [
      [90, 270, 170, 270, 270, 270, 230, 230, 0],
      [240, 100, 100, 100, 100, 200, 200, 200, 50],
      [230, 110, 140, 140, 110, 120, 120, 120, 210],
    ]
    :long => [
      [200, 50, 130, 130, 130, 130, 230, 230, 230],
      [70, 70, 70, 200, 270, 270, 270, 20, 30],
      [160, 190, 190, 220, 220, 230, 100, 210, 210],
      [250, 210, 0, 170, 170, 170, 170, 170, 180],
    ]
  }

  (Reel { length, number: 3 }, Seams { list })
}

pub fn Player.knot(self, seam: Int, knot: Int) -> Int {
  offset = @tab.attribute(css("#knot-{seam}-{knot}"), "aria-valuenow") else panic("no such knot")
  offset.to_int() else panic("a knot's value isn't a number")
}

pub fn Player.knot_point(self, seam: Int, knot: Int) -> Point {
  point(F64(280 * (seam + 1) + @knot(seam, knot)), F64(55 * knot))
}

pub fn Player.pull(self, seam: Int, knot: Int, offset: Int) {
  from = @knot_point(seam, knot)
  @drag(from, point(F64(280 * (seam + 1) + offset), from.y))
}

pub fn Player.knots(self) -> Seams {
  Seams {
    list: List.filled_by(
      @film.reel.seam_count(),
      seam => List.filled_by(9, knot => @knot(seam, knot)),
    ),
  }
}

pub fn Player.roll_call(self) -> List<Text> { @tab.texts(css(".roll li")) }

// Whether there's any of a hint's blue along a line.
pub fn Player.sees_hint(self, from: Point, to: Point) -> Bool {
  List.filled_by(5, i => @color_at(from.toward(to, F64(i) / 4.0))).any(it => it.b > it.g + 60)
}

pub fn Player.heading(self) -> Text { @tab.texts(css(".bench h2")).join("|") }

// Pulls the knots that are level with the lawn onto the maker's seams, until the picture is
// finished.
pub fn Player.solve(self) {
  for seam, offsets in @film.solution.list {
    for knot in 2..9 {
      if @tab.count(css(".knot")) == 0 { return }
      @pull(seam, knot, offsets[knot])
    }
  }
}

// Pulls every knot of straight seams onto a finished picture's. One that the picture can't do
// without goes last, so that it isn't finished any sooner.
pub fn Player.finish_with(self, seams: Seams) {
  knots = List.filled_by(seams.count() * 9, i => (i / 9, i % 9))
  last = knots.last_where(((seam, knot)) => {
    var others = copy seams
    others.list[seam][knot] = 140
    not @film.is_finished_by(others)
  }) else panic("the picture needs none of its knots")

  for (seam, knot) in knots.filter(it => it != last) + [last] {
    @pull(seam, knot, seams.list[seam][knot])
  }
}

// A print has no knots to read, so this goes by what the page has saved.
pub fn Player.saved_seams(self) -> Seams? {
  shelf = try json.try_decode<Shelf>(try @tab.stored(:local, "shelf"))
  shelf.progress_in(@film.reel)?.seams
}

pub fn Player.count(self) -> Text { @tab.texts(css(".bench .count")).join("|") }

// What the album's entries say, once those in sight have been filled in.
pub fn album_of(tab: BrowserTab) -> List<Text> {
  if tab.count(css(".album")) == 0 { tab.click("Album") }
  wait(1s)
  tab.texts(css(".entry hgroup"))
}

pub fn Player.stamp(self) -> Text? {
  label = @tab.attribute(css("#picture"), "aria-label") else panic("it has no label")
  label.cut_text(", stamped ").1.map(it => "{it}")
}

pub fn Player.caption(self) -> Text { @tab.texts(css(".bench .sr-only")).join("|") }
