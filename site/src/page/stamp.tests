// The stamp on the print, on the album's large picture and in the saved file.
import test_tabs { BoundingBox, css, wait }
import ../film { make_film }
import ../geometry { point }
import ../pictures { all_pictures }
import ../progress { Progress }
import ../reels { Reel }
import ../seams { Seams }
import ../shapes { whole }
import ./player { Player, album_of, resume, resume_from, start_cutting }
import ./png_reader { read_png }
import ./samples { all_pinned, long_389, old_long_389, save_of, short_26 }
import ./stamp_reader { clear_shift, is_stamped, is_unstamped }

with test_tabs

const short_55 = Reel { length: :short, number: 55 }

const first_of_55 = Seams {
  list: [[140, 140, 140, 0, 0, 120, 120, 90, 140], [140, 140, 140, 140, 120, 140, 180, 280, 180]],
}

fn make_second_of_55(player: Player) {
  for (knot, offset) in [(3, 140), (4, 110), (6, 160), (7, 200)] { player.pull(0, knot, offset) }
}

fn expect_print(player: Player, words: Str, shift: Int = 0) {
  wait(2s)
  expect player.stamp() == words
  expect is_stamped(player.film, words, shift, spot => player.color_at(spot))
}

fn expect_no_stamp(player: Player) {
  player.point_at(point(50.0, 50.0))  // On the roll call, it would dim the picture.
  wait(2s)
  expect player.stamp() is none
  expect is_unstamped(player.film, player.knots(), spot => player.color_at(spot))
}

fn expect_large(player: Player, words: Str, shift: Int = 0) {
  large = player.large_picture()
  expect large.stamp() == words
  expect is_stamped(player.film, words, shift, spot => large.color_at(spot))
}

// The file has two pixels to a cell, and a border of 24 cells.
fn expect_file(player: Player, name: Str, words: Str, shift: Int = 0) {
  file = player.save_picture()
  picture = read_png(file.body)
  expect file.name == name
  expect is_stamped(player.film, words, shift, spot => {
    picture.color_at(2 * whole(spot.x) + 48, 2 * whole(spot.y) + 48)
  })
}

fn expect_small_without_stamp(player: Player, place: Int, seams: Seams) {
  canvas = css(".mount:nth-child({place}) canvas")
  box = player.tab.bounding_box(canvas)
  expect is_unstamped(player.film, seams, spot => {
    across = spot.x / F64(seams.picture_width())
    player.tab.color_at(canvas, across * box.width, spot.y / 440.0 * box.height)
  })
}

test "the first film's print is stamped, and so is its file" {
  set_time_limit(3m)
  player = start_cutting()
  expect_no_stamp(player)
  player.solve()
  expect_print(player, "SHORT 112-1")
  expect_file(player, "picnic-short-112-1.png", "SHORT 112-1")
}

test "two pictures of a film are stamped with their places in the album, which they keep" {
  set_time_limit(10m)
  player = resume(short_55, Seams.straight(2))
  tab = player.tab
  player.finish_with(first_of_55)
  expect_print(player, "SHORT 55-1")
  tab.click("Find another")
  expect player.progress() == "6 of 6 just once"
  expect_no_stamp(player)
  make_second_of_55(player)
  expect_print(player, "SHORT 55-2")
  expect_file(player, "picnic-short-55-2.png", "SHORT 55-2")

  expect album_of(tab) == ["Short no. 55 Finished Found 2 of 2 pictures"]
  expect_small_without_stamp(player, 1, first_of_55)
  expect_small_without_stamp(player, 2, player.saved_seams() else panic("the film is saved"))
  for number in [2, 1] {
    tab.click("Picture {number} of Short no. 55")
    expect_large(player, "SHORT 55-{number}")
    expect_file(player, "picnic-short-55-{number}.png", "SHORT 55-{number}")
    tab.click("Back to the album")
  }

  tab.click("Close the album")
  expect_print(player, "SHORT 55-2")

  tab.click("Cut it again")
  var again = first_of_55
  again.list[0][0] = 100
  player.finish_with(again)
  for _ in 0..2 {
    expect player.count() == "Found 2 of 2 pictures" and player.saved_seams() == again
    expect_print(player, "SHORT 55-1")
    tab.reload()
  }
}

test "an older save's print is stamped, but only while it's up" {
  set_time_limit(3m)
  player = resume_from(old_long_389, long_389)
  expect_print(player, "LONG 389-1")
  player.tab.click("Cut it again")
  expect_no_stamp(player)
  player.tab.click("Back to the print")
  expect_print(player, "LONG 389-1")
}

// A save with these pictures of a film, the last of which is showing.
fn shelf_with(reel: Reel, pictures: List<Seams>) -> Text {
  save_of([Progress { ..all_pinned(reel, pictures[pictures.size - 1]), pictures }])
}

test "a picture goes after one that another tab found first, though this tab hadn't heard" {
  set_time_limit(3m)
  [first, second, third] = all_pictures(make_film(short_26)).values() else panic("it has three")
  var nearly = copy third
  nearly.list[0][6] = 280 - third.list[0][6]
  progress = Progress { reel: short_26, pins: [true, true, true], seams: nearly, pictures: [first] }
  player = resume_from(save_of([progress]), short_26)
  unheard = save_of([Progress { ..progress, pictures: [first, second] }])
  player.tab.store(:local, "shelf", unheard, is_heard: false)
  player.pull(0, 6, third.list[0][6])
  expect player.count() == "Found 3 of 3 pictures"
  expect_print(player, "SHORT 26-3")
}

test "the stamps follow the album when damage takes an earlier picture out of it" {
  set_time_limit(3m)
  [first, second, _] = all_pictures(make_film(short_26)).values() else panic("it has three")
  player = resume_from(shelf_with(short_26, [first, second]), short_26)
  _ = album_of(player.tab)
  player.tab.click("Picture 2 of Short no. 26")
  expect_large(player, "SHORT 26-2")
  player.tab.store(:local, "shelf", shelf_with(short_26, [Seams.straight(2), second]))
  expect_large(player, "SHORT 26-1")
  expect_file(player, "picnic-short-26-1.png", "SHORT 26-1")
  player.tab.click("Back to the album")
  expect album_of(player.tab) == ["Short no. 26 Finished Found 1 of 3 pictures"]
  player.tab.click("Close the album")
  expect_print(player, "SHORT 26-1")
}

test "with no room to save a picture, its stamp still agrees with the album" {
  set_time_limit(3m)
  player = resume(short_55, first_of_55)
  player.tab.set_storage_full(true)
  player.tab.click("Find another")
  make_second_of_55(player)
  expect_print(player, "SHORT 55-2")
  _ = album_of(player.tab)
  player.tab.click("Picture 2 of Short no. 55")
  expect_large(player, "SHORT 55-2")
}

// Biscuit and Mom stand in the corner of the first two. The last is a film's sixteenth picture, and
// between them they have the digits that the other tests haven't.
test "a stamp can be read beside whoever is there, and is the same in all three places" {
  set_time_limit(5m)
  (code, words) =
    each(("medium-763", "MEDIUM 763-1"), ("short-704", "SHORT 704-1"), ("long-565", "LONG 565-16"))

  film = make_film(Reel.parse(code) else panic("not a film"))
  pictures = if code == "long-565" { all_pictures(film).values() } else { [film.solution] }
  player = resume_from(shelf_with(film.reel, pictures), film.reel)
  shift = clear_shift(film, pictures[pictures.size - 1], words)
  expect shift > 0 or code == "long-565"
  expect_print(player, words, shift: shift)
  _ = album_of(player.tab)
  player.tab.click("Picture {pictures.size} of {film.reel.title()}")
  expect_large(player, words, shift: shift)
  expect_file(player, "picnic-{code}-{pictures.size}.png", words, shift: shift)
}

test "the stamp ends just left of Biscuit, whose legs are in its usual place" {
  set_time_limit(3m)
  player = resume(
    Reel { length: :short, number: 282 },
    Seams {
      list: [[227, 227, 61, 61, 61, 245, 245, 58, 58], [41, 41, 41, 216, 216, 97, 97, 204, 204]],
    },
  )

  expect_print(player, "SHORT 282-1", shift: 232)
  expect_file(player, "picnic-short-282-1.png", "SHORT 282-1", shift: 232)
  _ = album_of(player.tab)
  player.tab.click("Picture 1 of Short no. 282")
  expect_large(player, "SHORT 282-1", shift: 232)
}

test "each picture of a film has its own place for the stamp, which may be past the middle" {
  set_time_limit(5m)
  player = resume(
    Reel { length: :short, number: 333 },
    Seams {
      list: [[97, 97, 97, 210, 210, 210, 63, 63, 208], [97, 97, 97, 245, 245, 245, 58, 58, 58]],
    },
  )

  expect_print(player, "SHORT 333-1", shift: 606)
  player.tab.click("Find another")
  player.tab.click("Straighten")
  player.finish_with(Seams {
    list: [
      [140, 140, 140, 256, 277, 272, 276, 274, 272],
      [140, 140, 140, 86, 79, 72, 172, 185, 175],
    ],
  })

  expect_print(player, "SHORT 333-2", shift: 151)
  _ = album_of(player.tab)
  player.tab.click("Picture 1 of Short no. 333")
  expect_large(player, "SHORT 333-1", shift: 606)
}

test "the stamp zooms with the print" {
  set_time_limit(3m)
  player = resume(short_55, first_of_55)
  tab = player.tab
  wait(2s)
  scale = 2.0 * player.on_screen(point(0.0, 0.0)).distance_to(player.on_screen(point(1.0, 0.0)))
  tab.click("Zoom in")
  tab.scroll_by(css("#sheet"), 5000.0, 5000.0)

  // That has brought the corner of the sheet, with its pegs' margin, to the corner of the screen.
  sheet = tab.bounding_box(css("#sheet"))
  expect is_stamped(player.film, "SHORT 55-1", 0, spot => {
    away = point(1240.0, 560.0).minus(spot)
    tab.color_at(css("#picture"), sheet.width - away.x * scale, sheet.height - away.y * scale)
  })
}

test "all of the stamp is in sight and clear of the zoom buttons, in a window of any shape" {
  set_time_limit(5m)
  player = if each(true, false) {
    resume_from(old_long_389, long_389)
  } else {
    resume(short_55, first_of_55)
  }

  (tab, right) = (player.tab, 2.0 * player.middle().x)
  for (width, height) in [
    (844, 390), (568, 320), (667, 375), (1000, 600), (1230, 620), (1400, 480), (320, 480),
    (390, 800), (700, 700), (1280, 800),
  ] {
    tab.resize(width, height)
    sheet = tab.bounding_box(css("#sheet"))
    (from, to) =
      (player.on_screen(point(right - 270.0, 395.0)), player.on_screen(point(right - 18.0, 439.0)))
    stamp = BoundingBox {
      x: sheet.x + from.x,
      y: sheet.y + from.y,
      width: to.x - from.x,
      height: to.y - from.y,
    }

    expect stamp.x + stamp.width <= F64(width) and stamp.y + stamp.height <= F64(height)
    expect not tab.bounding_boxes(css(".wall button, .bench")).any(it => it.overlaps(stamp))

    // The dash is the last letter but one, and its middle is warmer than the lawn at any size.
    wait(2s)
    dash = player.color_at(point(right - 56.0, 417.0))
    expect dash.r > dash.g + 30
  }
}
