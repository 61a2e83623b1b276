// Choosing a film, by a link or a button, and going back to the last.
import test_tabs { css, open_tab }
import ./player { start_cutting }

with test_tabs

test "a link opens its film, and a broken one falls back to another" {
  set_time_limit(120s)
  tab = open_tab("/?film=long-7")
  expect tab.texts(css(".label")) == ["Film no. 7 has 5 frames and 10 relatives."]
  tab.click("Take the frames")
  expect tab.count(css(".strip button")) == 5

  other = open_tab("/?film=long-1000", browser: "other")
  expect other.address() == "/?film=short-112"
  expect other.is_visible("That link doesn't name a film, so here's another.")
}

test "choosing a length gives a new film, and Back returns to the last" {
  set_time_limit(120s)
  tab = open_tab("/")
  tab.click("Short")
  expect tab.address() == "/?film=short-112"
  tab.click("Medium")
  expect tab.address().starts_with("/?film=medium-")
    and tab.has_text(css(".label"), "4 frames and 8 relatives")
  tab.back()
  expect tab.texts(css(".label")) == ["Film no. 112 has 3 frames and 6 relatives."]
}

test "watching again keeps the work, and so does trying a new film" {
  set_time_limit(120s)
  player = start_cutting()
  player.pull(0, 4, 60)
  player.tab.click("Watch again")
  player.tab.click("Back to the sheet")
  expect player.knot(0, 4) == 60

  player.tab.click("New film")
  expect player.tab.address() != "/?film=short-112"
  player.tab.click("Take the frames")
  expect player.progress() == "1 of 3 pinned"
  player.tab.back()
  expect player.knot(0, 4) == 60 and player.tab.is_disabled("Undo")
}
