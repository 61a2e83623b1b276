import test_tabs { BoundingBox, TestColor, css, wait }
import ../film { make_film }
import ../geometry { point }
import ../reels { Length, Reel }
import ../seams { Seams }
import ./caption_reader { read_caption }
import ./likeness { Collage, difference, people_in, portrait_of }
import ./png_reader { read_png }
import ./player { resume, start_aligning, start_cutting }
import ./samples { long_389, own_cut }
import ./stamp_reader { clear_shift, is_under_stamp }

with test_tabs

test "a whole game makes a print, which names everyone and can be saved" {
  set_time_limit(120s)
  player = start_aligning()
  player.pin(0)
  player.pin(2)
  player.solve()
  expect player.heading() == "Everyone, just once." and player.tab.count(css(".knot")) == 0
  expect player.tab.has_text(
    css(".bench"),
    "From left: Poppy, Mom, Grandpa, Biscuit, Dad and Grandma",
  )
  wait(2s)
  expect player.color_at(point(560.0, -12.0)).b == 247  // This is the print's border.

  file = player.save_picture()
  expect file.name == "picnic-short-112-1.png"
  expect (file.body.be32(16), file.body.be32(20)) == (some(2336), some(1048))

  player.tab.click("Cut it again")
  expect player.progress() == "1 of 6 just once"
  player.tab.click("Undo")
  expect player.heading() == "Everyone, just once."

  player.tab.click("Copy link")
  expect (player.tab.copied() else "").ends_with("/?film=short-112")
  player.tab.click("A bigger family")
  expect player.tab.has_text(css(".label"), "8 relatives")
}

test "a long film's print offers no bigger family, and Another film gives a different long one" {
  set_time_limit(5m)
  player = resume(long_389, Seams.straight(4))
  tab = player.tab
  player.solve()
  expect tab.texts(css(".bench .actions button"))
    == ["Save the picture", "Find another", "Another film", "Copy link", "Cut it again"]
  tab.click("Another film")
  expect tab.address().starts_with("/?film=long-") and tab.address() != "/?film=long-389"
  expect player.heading() == "Nobody would keep still."
}

fn caption_for(length: Length) -> Text {
  (reel, seams) = own_cut(length)
  resume(reel, seams).caption()
}

// These were read off pictures of the prints. The maker's seams give another order in each.
test "the caption goes by the player's own picture" {
  set_time_limit(120s)
  expect caption_for(:short) == "From left: Grandma, Mom, Biscuit, Dad, Poppy and Grandpa"
  expect caption_for(:medium)
    == "From left: Biscuit, Dad, Grandma, Grandpa, Uncle Ray, Theo, Poppy and Mom"
  expect caption_for(:long)
    == "From left: Dad, Little Bo, Mom, Theo, Grandpa, Uncle Ray, Aunt Vera, Biscuit, Grandma and Poppy"
}

const paper = TestColor { r: 255, g: 253, b: 247, a: 255 }

fn makers_cut(reel: Reel) -> (Reel, Seams) { (reel, make_film(reel).solution) }

// The file has two pixels to a cell, and a border of 24 cells. It's saved before the print on the
// sheet has developed, which mustn't matter.
test "the saved PNG is the player's finished picture" {
  set_time_limit(5m)
  biscuit_in_the_corner = makers_cut(Reel { length: :short, number: 282 })
  (reel, seams) = each(own_cut(:short), own_cut(:medium), own_cut(:long), biscuit_in_the_corner)
  player = resume(reel, seams)
  picture = read_png(player.save_picture().body)
  expect (picture.width, picture.height) == (2 * (seams.picture_width() + 48), 1048)
  for x in [20, picture.width - 20] {
    expect [20, 500, 1040].all(y => picture.color_at(x, y) == paper)
  }

  words = "{reel.length.name} {reel.number}-1"
  shift = clear_shift(player.film, seams, words)
  (portrait, people) = (portrait_of(player.film, seams), Collage(people_in(player.film, seams)))
  var looks = 0, compared = 0
  for row in 2..438 by 7 {
    for column in 2 + row % 6..seams.picture_width() - 2 by 6 {
      looks += 1
      spot = point(F64(column) + 0.25, F64(row) + 0.25)
      want = portrait.plain_color(spot, 2.0) else continue

      // The stamp may cover the garden, but nobody who's in it.
      is_stamped = is_under_stamp(player.film, words, spot.moved(F64(shift), 0.0))
      if is_stamped and people.plain_color(spot, 0.0) is none { continue }
      expect difference(picture.color_at(2 * column + 48, 2 * row + 48), want) <= 8
      compared += 1
    }
  }

  expect compared > looks / 2
}

test "the caption that's painted on the saved PNG names everyone once, from the left" {
  set_time_limit(3m)
  player = start_cutting()
  player.solve()
  expect read_caption(read_png(player.save_picture().body), 1004)
    == "From left: Poppy Mom Grandpa Biscuit Dad and Grandma"
}

// Which pixels are dark, under the right half of the picture.
fn caption_ink(reel: Reel, seams: Seams) -> List<(Int, Int)> {
  player = resume(reel, seams)
  picture = read_png(player.save_picture().body)
  player.tab.close()
  var ink = List<(Int, Int)>()
  for y in 940..picture.height {
    for x in picture.width / 2..picture.width {
      if picture.color_at(x, y).r < 128 { ink.push((x, y)) }
    }
  }

  ink
}

test "the caption in the PNG changes when the order of the family does, and only then" {
  set_time_limit(5m)
  (reel, seams) = own_cut(:short)
  var same_people = copy seams
  same_people.bend(0, 0, 500)
  ink = caption_ink(reel, seams)
  expect ink.size > 2000
  expect caption_ink(reel, same_people) == ink
  expect caption_ink(reel, make_film(reel).solution) != ink
}

test "the picture isn't finished until the knot is let go, in the right place" {
  set_time_limit(120s)
  player = start_cutting()
  player.solve()
  player.tab.press("ctrl+z")
  expect player.progress() == "5 of 6 just once"

  (from, right) = (player.knot_point(1, 7), point(805.0, 385.0))
  player.point_at(from)
  player.tab.pointer_down()
  player.point_at(right)
  expect player.progress() == "6 of 6 just once" and player.status() == "That's everyone. Let go!"
  player.point_at(from)
  player.tab.pointer_up()
  expect player.progress() == "5 of 6 just once"
}

// The caption runs along the bottom of the print, and ends at the picture's right edge.
test "the zoom buttons keep off the caption, and the count is in sight on a phone on its side" {
  set_time_limit(5m)
  reel = Reel { length: each(:short, :long), number: 389 }
  player = resume(reel, make_film(reel).solution)
  tab = player.tab
  for (width, height) in [
    (844, 390), (568, 320), (667, 375), (1000, 600), (1200, 620), (1400, 480), (320, 480),
    (700, 700),
  ] {
    tab.resize(width, height)
    sheet = tab.bounding_box(css("#sheet"))
    (from, to) =
      (player.on_screen(point(0.0, 450.0)), player.on_screen(point(2.0 * player.middle().x, 490.0)))
    caption = BoundingBox {
      x: sheet.x + from.x,
      y: sheet.y + from.y,
      width: to.x - from.x,
      height: to.y - from.y,
    }

    buttons = tab.bounding_boxes(css(".wall button"))
    expect buttons.size == 3 and not buttons.any(it => it.overlaps(caption))
    count = tab.bounding_box(css(".bench .count"))
    expect height < 360 or count.y + count.height <= F64(height)
  }
}
