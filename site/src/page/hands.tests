// A hint's dashes catch a knot, since some pictures leave no room for error.
import test_tabs { css }
import ../collection { Collection }
import ../geometry { point }
import ../pictures { all_pictures, pictures_among }
import ../reels { Reel }
import ../seams { Seams }
import ./player { Player, resume, start_cutting }

with test_tabs

// Drags a knot, and lets it go so many of the page's pixels to the right of an offset.
fn let_go_beside(player: Player, seam: Int, knot: Int, offset: Int, pixels: F64) {
  player.point_at(player.knot_point(seam, knot))
  player.tab.pointer_down()
  at = player.on_screen(point(F64(280 * (seam + 1) + offset), F64(55 * knot)))
  player.tab.point_at(css("#sheet"), at.x + pixels, at.y)
  player.tab.pointer_up()
}

const first_of_197 = Seams {
  list: [
    [140, 140, 140, 140, 140, 190, 220, 170, 140],
    [140, 140, 140, 140, 140, 200, 250, 160, 140],
  ],
}

test "an unsteady hand can follow the hints to a picture that leaves no room for error" {
  set_time_limit(5m)
  player = resume(Reel { length: :short, number: 197 }, first_of_197)
  for button in ["Find another", "Hint", "Hint"] { player.tab.click(button) }
  film = player.film
  hinted = Collection(all_pictures(film), pictures_among([first_of_197], film)).hinted(film)
  pixels = each(-4.0, 4.0)
  for i in 0..18 {
    if player.tab.count(css(".knot")) == 0 { break }
    let_go_beside(player, i / 9, i % 9, hinted.list[i / 9][i % 9], pixels)
  }

  expect player.caption() == "From left: Grandma, Biscuit, Dad, Poppy, Mom and Grandpa"
  expect player.count() == "Found 2 of 2 pictures"
}

// The first seam's top knot has its place at 199.
test "the dashes catch a knot within six pixels at any size, as part of the same step to undo" {
  set_time_limit(3m)
  player = start_cutting()
  player.tab.resize(each(700, 1500), 1000)
  let_go_beside(player, 0, 0, 199, 4.0)
  expect player.knot(0, 0) > 199
  player.tab.click("Straighten")
  player.tab.click("Hint")
  for (pixels, is_caught) in [(5.0, true), (7.0, false), (-5.0, true), (-7.0, false)] {
    let_go_beside(player, 0, 0, 199, pixels)
    expect (player.knot(0, 0) == 199) == is_caught
    player.tab.click("Undo")
    expect player.knot(0, 0) == 140
  }

  // The second seam's dashes aren't drawn yet.
  place = player.film.solution.list[1][0]
  let_go_beside(player, 1, 0, place, 4.0)
  expect player.knot(1, 0) > place
}

test "a knot that's only pressed stays where it is" {
  set_time_limit(120s)
  player = start_cutting()
  player.pull(0, 0, 197)
  player.tab.click("Hint")
  player.point_at(player.knot_point(0, 0))
  player.tab.pointer_down()
  player.tab.pointer_up()
  expect player.knot(0, 0) == 197
}

test "a knot that brings up the print stays where it's let go, but one that makes a repeat doesn't" {
  set_time_limit(3m)
  player = start_cutting()
  player.solve()
  player.tab.press("ctrl+z")
  for _ in 0..2 { player.tab.click("Hint") }
  place = player.film.solution.list[1][7]
  player.pull(1, 7, place + 3)
  expect player.heading() == "Everyone, just once."
    and player.saved_seams()?.list[1][7] == place + 3
  player.tab.close()

  // Nobody is up in the sky, so the top knot can't spoil a picture.
  searcher = resume(Reel { length: :short, number: 197 }, first_of_197)
  for button in ["Find another", "Hint"] { searcher.tab.click(button) }
  film = searcher.film
  top = Collection(all_pictures(film), pictures_among([first_of_197], film)).hinted(film).list[0][0]
  searcher.pull(0, 0, top + 30)
  searcher.pull(0, 0, top + 3)
  expect searcher.knot(0, 0) == top and searcher.status() == "You have this one already."
}

fn after_presses(player: Player, key: Str, count: Int) -> List<Int> {
  List.filled_by(count, _ => {
    player.tab.press_in(css("#knot-0-0"), key)
    player.knot(0, 0)
  })
}

test "an arrow key's step stops at the dashes, from either side, and only while they're drawn" {
  set_time_limit(120s)
  player = start_cutting()
  expect after_presses(player, "shift+right", 3) == [164, 188, 212]
  player.tab.click("Straighten")
  player.tab.click("Hint")
  expect after_presses(player, "shift+right", 4) == [164, 188, 199, 223]
  expect after_presses(player, ",", 1) == [222]
  expect after_presses(player, "left", 7) == [218, 214, 210, 206, 202, 199, 195]
}
