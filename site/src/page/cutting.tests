import test_tabs { css }
import ../geometry { point }
import ./player { start_cutting }

with test_tabs

test "a knot follows a drag, as far as the frames overlap" {
  set_time_limit(120s)
  player = start_cutting()
  player.pull(1, 3, 60)
  expect [2, 3, 4].map(knot => player.knot(1, knot)) == [140, 60, 140] and player.knot(0, 3) == 140
  player.pull(1, 3, 400)
  expect player.knot(1, 3) == 280
}

test "where two seams meet, either knot can be dragged away again" {
  set_time_limit(120s)
  player = start_cutting()
  for knot in 3..=4 {
    player.pull(0, knot, 280)
    player.pull(1, knot, 0)
  }

  player.pull(0, 3, 100)
  player.pull(1, 4, 100)
  expect (player.knot(0, 3), player.knot(1, 3)) == (100, 0)
  expect (player.knot(0, 4), player.knot(1, 4)) == (280, 100)
}

test "the keyboard reaches every knot" {
  set_time_limit(120s)
  player = start_cutting()
  player.tab.press_in(css("#knot-0-4"), "right")
  player.tab.press("down")
  player.tab.press("shift+left")
  player.tab.press("tab")
  player.tab.press("up")
  player.tab.press("left")
  expect (player.knot(0, 4), player.knot(0, 5), player.knot(1, 3)) == (144, 116, 136)
}

test "Escape or an interrupted touch puts the whole of a sweep back" {
  set_time_limit(120s)
  player = start_cutting()
  player.point_at(point(420.0, 110.0))
  player.tab.pointer_down()
  player.point_at(point(500.0, 110.0))
  player.point_at(point(500.0, 220.0))
  expect [2, 3, 4].map(knot => player.knot(0, knot)) == [220, 220, 220]
  player.tab.press("escape")
  player.point_at(point(520.0, 220.0))
  player.tab.pointer_up()
  expect [2, 3, 4].map(knot => player.knot(0, knot)) == [140, 140, 140]

  (from, to) = (player.on_screen(point(420.0, 110.0)), player.on_screen(point(500.0, 110.0)))
  player.tab.finger_down(css("#sheet"), from.x, from.y)
  player.tab.finger_move(css("#sheet"), to.x, to.y)
  expect player.knot(0, 2) == 220
  player.tab.cancel_touch()
  expect player.knot(0, 2) == 140
}

// These were read off a picture of the first film. One Grandma stands at column 670, between knots
// 2 and 4 of the second seam, and the only visible Grandpa is at column 490, by the same knots.
test "the roll call counts just the people who can be seen" {
  set_time_limit(120s)
  player = start_cutting()
  cardigan = point(671.0, 190.0)
  expect player.progress() == "1 of 6 just once"
  expect player.roll_call() == [
    "Grandma Twice",
    "Grandpa Once",
    "Mom Cut",
    "Dad Once and a bit",
    "Poppy Once and a bit",
    "Biscuit Cut",
  ]
  expect player.color_at(cardigan).b > player.color_at(cardigan).g + 40

  for knot in 2..=4 { player.pull(1, knot, 20) }
  player.point_at(point(50.0, 50.0))
  expect player.roll_call()[..2] == ["Grandma Once", "Grandpa Once"]
    and player.progress() == "2 of 6 just once"
  expect player.color_at(cardigan).b <= player.color_at(cardigan).g
  expect player.status() == "A seam goes through Mom. There's a spare piece of Dad."

  for knot in 2..=4 { player.pull(0, knot, 270) }
  expect player.roll_call()[1] == "Grandpa Missing"
  expect player.status().starts_with("Grandpa isn't in the picture.")
}

// The hidden Mom's yellow dress is at this point, over the grass in the first seam's strip.
const hidden_dress = point(327.0, 200.0)

test "a hidden relative shows faintly while the pointer is on their seam, and isn't counted" {
  set_time_limit(120s)
  player = start_cutting()
  grass = player.color_at(hidden_dress)
  player.point_at(point(700.0, 30.0))
  expect player.color_at(hidden_dress) == grass
  player.point_at(point(420.0, 30.0))
  expect player.color_at(hidden_dress).r > grass.r + 20 and player.roll_call()[2] == "Mom Cut"
}

test "pressing a name picks that relative out, until a seam is moved" {
  set_time_limit(120s)
  player = start_cutting()
  sky = player.color_at(point(130.0, 20.0))
  player.tab.click("Mom Cut")
  expect player.status().starts_with("Mom is in 2 frames")
  expect player.color_at(point(130.0, 20.0)).b < sky.b - 60
    and player.color_at(hidden_dress).r > 170
  player.pull(1, 0, 100)
  expect player.color_at(point(130.0, 20.0)) == sky
    and player.tab.count(css("[aria-pressed=true]")) == 0
}

test "a label marks each of the two grandmothers, and the piece of the dog" {
  set_time_limit(120s)
  tab = start_cutting().tab
  expect tab.texts(css(".tag.is-repeated")) == ["Grandma ×2", "Grandma ×2"]
  expect tab.texts(css(".tag.is-cut")).has("Biscuit cut")
  expect not tab.has_text(css(".tag"), "Grandpa")  // There's only one of him.
}

test "a pull is one step to undo, and so is straightening" {
  set_time_limit(120s)
  player = start_cutting()
  player.pull(0, 1, 140)
  expect player.tab.is_disabled("Undo") and player.tab.is_disabled("Straighten")
  player.pull(0, 1, 40)
  player.pull(1, 7, 200)
  player.tab.click("Straighten")
  expect (player.knot(0, 1), player.knot(1, 7)) == (140, 140)
  player.tab.click("Undo")
  expect (player.knot(0, 1), player.knot(1, 7)) == (40, 200)
  player.tab.press("ctrl+z")
  expect (player.knot(0, 1), player.knot(1, 7)) == (40, 140)

  // Undo waits while a knot is held.
  player.point_at(player.knot_point(0, 1))
  player.tab.pointer_down()
  player.tab.press("ctrl+z")
  player.tab.pointer_up()
  expect player.knot(0, 1) == 40
  player.tab.click("Redo")
  expect player.knot(1, 7) == 200
}

test "each hint draws one more of the maker's seams, and moves nothing" {
  set_time_limit(120s)
  player = start_cutting()
  tops = [0, 1].map(seam => point(F64(player.film.solution.knot_column(seam, 0)), 10.0))
  expect tops.map(top => player.sees_hint(top, top.moved(0.0, 16.0))) == [false, false]
  player.tab.click("Hint")
  expect tops.map(top => player.sees_hint(top, top.moved(0.0, 16.0))) == [true, false]
  player.tab.press("h")
  expect tops.map(top => player.sees_hint(top, top.moved(0.0, 16.0))) == [true, true]
  expect player.tab.is_disabled("Hint") and player.tab.is_disabled("Undo")
}
