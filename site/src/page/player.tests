// Steps that a player takes, which the page tests share.
import json
import test_tabs { BrowserTab, TestColor, TestFile, css, open_blank_tab, open_tab, wait }
import ../film { Film, make_film }
import ../geometry { Point, point }
import ../progress { Progress, Shelf }
import ../reels { Reel, first_reel }
import ../seams { Seams }
import ./aligning { tray_order }
import ./samples { all_pinned, save_of }

pub data Player { tab: BrowserTab, film: Film }

pub fn player_in(tab: BrowserTab, reel: Reel) -> Player { Player { tab, film: make_film(reel) } }

// Opens a film in a new tab, with whatever the browser has saved.
pub fn open_film(reel: Reel, browser: Str = "tab") -> Player {
  tab = open_tab("/?film={reel.code()}", browser: browser)
  tab.set_frame_rate(5)
  player_in(tab, reel)
}

pub fn start_aligning(reel: Reel = first_reel) -> Player {
  tab = open_tab("/?film={reel.code()}")
  tab.set_frame_rate(10)
  tab.click("Take the frames")
  wait(200ms)
  player_in(tab, reel)
}

// A tab that has this save in its storage, and hasn't loaded the page yet.
pub fn blank_tab_with(save: Str, browser: Str = "tab") -> BrowserTab {
  tab = open_blank_tab(browser: browser)
  tab.store(:local, "shelf", save)
  tab
}

// Saves these films, as if on an earlier visit.
pub fn save_earlier(films: List<Progress>) { blank_tab_with(save_of(films)).close() }

pub fn open_with(save: Str, address: Str = "/", browser: Str = "tab") -> BrowserTab {
  tab = blank_tab_with(save, browser: browser)
  tab.visit(address)
  tab.set_frame_rate(5)
  tab
}

// Opens a save whose latest film is this one.
pub fn resume_from(save: Str, reel: Reel) -> Player { player_in(open_with(save), reel) }

// Opens a film with its frames pinned, and these seams cut.
pub fn resume(reel: Reel, seams: Seams) -> Player {
  resume_from(save_of([all_pinned(reel, seams)]), reel)
}

// Opens the first film with its frames pinned already, as if on an earlier visit.
pub fn start_cutting() -> Player { resume(first_reel, Seams.straight(2)) }

pub fn Player.middle(self) -> Point { point(140.0 * F64(@film.cameras.size + 1), 220.0) }

// Where a point of the picture is on the canvas, when all of the sheet is in view. The sheet and
// its pegs take up 120 units on each side of the picture.
pub fn Player.on_screen(self, spot: Point) -> Point {
  box = @tab.bounding_box(css("#sheet"))
  scale = min(box.width / (2.0 * @middle().x + 240.0), box.height / 680.0)
  away = spot.minus(@middle())
  point(box.width / 2.0 + away.x * scale, box.height / 2.0 + away.y * scale)
}

pub fn Player.point_at(self, spot: Point) {
  at = @on_screen(spot)
  @tab.point_at(css("#sheet"), at.x, at.y)
}

pub fn Player.drag(self, from: Point, to: Point) {
  @point_at(from)
  @tab.pointer_down()
  @point_at(to)
  @tab.pointer_up()
}

pub fn Player.color_at(self, spot: Point) -> TestColor {
  at = @on_screen(spot)
  @tab.color_at(css("#picture"), at.x, at.y)
}

pub fn Player.thumbnail(self, frame: Int) -> Text {
  slot = tray_order(@film.reel).find(frame) else panic("no such frame")
  "Frame {["A", "B", "C", "D", "E"][slot]}"
}

pub fn Player.status(self) -> Text { @tab.texts(css(".bench [role=status]")).join("|") }

pub fn Player.progress(self) -> Text { @tab.texts(css(".bench h2 small")).join("|") }

pub fn Player.slide_into_place(self, frame: Int) {
  @tab.click(@thumbnail(frame))
  @drag(@middle(), @film.cameras[frame].center)
}

pub fn Player.pin(self, frame: Int) {
  @slide_into_place(frame)
  @tab.type("Turn", "{(@film.cameras[frame].angle * 57.3).to_fixed(0).replace("-0", "0")}")
}

pub fn Player.knot(self, seam: Int, knot: Int) -> Int {
  offset = @tab.attribute(css("#knot-{seam}-{knot}"), "aria-valuenow") else panic("no such knot")
  offset.to_int() else panic("a knot's value isn't a number")
}

pub fn Player.knot_point(self, seam: Int, knot: Int) -> Point {
  point(F64(280 * (seam + 1) + @knot(seam, knot)), F64(55 * knot))
}

pub fn Player.pull(self, seam: Int, knot: Int, offset: Int) {
  from = @knot_point(seam, knot)
  @drag(from, point(F64(280 * (seam + 1) + offset), from.y))
}

pub fn Player.knots(self) -> Seams {
  Seams {
    list: List.filled_by(
      @film.reel.seam_count(),
      seam => List.filled_by(9, knot => @knot(seam, knot)),
    ),
  }
}

pub fn Player.roll_call(self) -> List<Text> { @tab.texts(css(".roll li")) }

// Whether there's any of a hint's blue along a line.
pub fn Player.sees_hint(self, from: Point, to: Point) -> Bool {
  List.filled_by(5, i => @color_at(from.toward(to, F64(i) / 4.0))).any(it => it.b > it.g + 60)
}

pub fn Player.heading(self) -> Text { @tab.texts(css(".bench h2")).join("|") }

// Pulls the knots that are level with the lawn onto the maker's seams, until the picture is
// finished.
pub fn Player.solve(self) {
  for seam, offsets in @film.solution.list {
    for knot in 2..9 {
      if @tab.count(css(".knot")) == 0 { return }
      @pull(seam, knot, offsets[knot])
    }
  }
}

// Pulls every knot of straight seams onto a finished picture's. One is held back until last, so
// that the picture isn't finished any sooner.
pub fn Player.finish_with(self, seams: Seams) {
  knots = List.filled_by(seams.count() * 9, i => (i / 9, i % 9))
  last = knots.last_where(held => {
    var pulled = Seams.straight(seams.count())
    for (seam, knot) in knots.filter(it => it != held) {
      pulled.list[seam][knot] = seams.list[seam][knot]
      if @film.is_finished_by(pulled) { return false }
    }

    true
  }) else panic("whichever knot is held back, the picture is finished without it")

  for (seam, knot) in knots.filter(it => it != last) + [last] {
    @pull(seam, knot, seams.list[seam][knot])
  }
}

// Pulls `first_of_20` into its film's other picture.
pub fn Player.make_second_of_20(self) {
  for (knot, offset) in [(3, 250), (4, 280), (5, 250), (6, 150)] { @pull(1, knot, offset) }
}

// A print has no knots to read, so this goes by what the page has saved.
pub fn Player.saved_seams(self) -> Seams? {
  shelf = try json.try_decode<Shelf>(try @tab.stored(:local, "shelf"))
  shelf.progress_in(@film.reel)?.seams
}

pub fn Player.count(self) -> Text { @tab.texts(css(".bench .count")).join("|") }

// What the album's entries say, once those in sight have been filled in.
pub fn album_of(tab: BrowserTab) -> List<Text> {
  if tab.count(css(".album")) == 0 { tab.click("Album") }
  wait(1s)
  tab.texts(css(".entry hgroup"))
}

pub fn Player.caption(self) -> Text { @tab.texts(css(".bench .sr-only")).join("|") }

// What a screen reader is told of a canvas's stamp.
fn spoken_stamp(tab: BrowserTab, canvas: Str) -> Text? {
  label = tab.attribute(css("{canvas}[role=img]"), "aria-label") else panic("it has no label")
  label.cut_text(", stamped ").1.map(it => "{it}")
}

pub fn Player.stamp(self) -> Text? { spoken_stamp(@tab, "#picture") }

pub fn Player.save_picture(self) -> TestFile {
  earlier = @tab.downloads().size  // A browser's tabs share their downloads.
  @tab.click("Save the picture")

  // The browser encodes the picture in real time, which a single wait on the test's clock skips.
  while @tab.is_disabled("Save the picture") { wait(100ms) }
  [file] = @tab.downloads()[earlier..] else panic("there should be one new download")
  file
}

// The album's large picture. `scale` is how many of the page's pixels a cell takes up.
pub data LargePicture { tab: BrowserTab, scale: F64 }

const large_canvas = ".enlargement canvas"

// It has a border of this many cells.
const border = 24.0

pub fn Player.large_picture(self) -> LargePicture {
  width = @tab.bounding_box(css(large_canvas)).width
  LargePicture { tab: @tab, scale: width / (2.0 * (@middle().x + border)) }
}

pub fn LargePicture.color_at(self, spot: Point) -> TestColor {
  @tab.color_at(css(large_canvas), (spot.x + border) * @scale, (spot.y + border) * @scale)
}

pub fn LargePicture.stamp(self) -> Text? { spoken_stamp(@tab, large_canvas) }

pub fn LargePicture.caption(self) -> Text { @tab.texts(css(".enlargement p")).join("|") }
