import test_tabs { css, wait }
import ../geometry { point }
import ../reels { Length }
import ./player { own_cut, resume, start_aligning, start_cutting }

with test_tabs

test "a whole game makes a print, which names everyone and can be saved" {
  set_time_limit(120s)
  player = start_aligning()
  player.pin(0)
  player.pin(2)
  player.solve()
  expect player.heading() == "Everyone, just once." and player.tab.count(css(".knot")) == 0
  expect player.tab.has_text(
    css(".bench"),
    "From left: Poppy, Mom, Grandpa, Biscuit, Dad and Grandma",
  )
  wait(2s)
  expect player.color_at(point(560.0, -12.0)).b == 247  // This is the print's border.

  player.tab.click("Save the picture")

  // The browser encodes the picture in real time, which a single wait on the test's clock skips.
  while player.tab.is_disabled("Save the picture") { wait(100ms) }
  [file] = player.tab.downloads() else panic("there should be one download")
  expect file.name == "picnic-short-112.png"
  expect (file.body.be32(16), file.body.be32(20)) == (some(2336), some(1048))

  player.tab.click("Cut it again")
  expect player.progress() == "1 of 6 just once"
  player.tab.click("Undo")
  expect player.heading() == "Everyone, just once."

  player.tab.click("Copy link")
  expect (player.tab.copied() else "").ends_with("/?film=short-112")
  player.tab.click("A bigger family")
  expect player.tab.has_text(css(".label"), "8 relatives")
}

fn caption_for(length: Length) -> Text {
  (reel, seams) = own_cut(length)
  resume(reel, seams).tab.texts(css(".bench .sr-only")).join("|")
}

// These were read off pictures of the prints. The maker's seams give another order in each.
test "the caption goes by the player's own picture" {
  set_time_limit(120s)
  expect caption_for(:short) == "From left: Grandma, Mom, Biscuit, Dad, Poppy and Grandpa"
  expect caption_for(:medium)
    == "From left: Biscuit, Dad, Grandma, Grandpa, Uncle Ray, Theo, Poppy and Mom"
  expect caption_for(:long)
    == "From left: Dad, Little Bo, Mom, Theo, Grandpa, Uncle Ray, Aunt Vera, Biscuit, Grandma and Poppy"
}

test "the picture isn't finished until the knot is let go, in the right place" {
  set_time_limit(120s)
  player = start_cutting()
  player.solve()
  player.tab.press("ctrl+z")
  expect player.progress() == "5 of 6 just once"

  (from, right) = (player.knot_point(1, 7), point(805.0, 385.0))
  player.point_at(from)
  player.tab.pointer_down()
  player.point_at(right)
  expect player.progress() == "6 of 6 just once" and player.status() == "That's everyone. Let go!"
  player.point_at(from)
  player.tab.pointer_up()
  expect player.progress() == "5 of 6 just once"
}
