import test_tabs { css, open_blank_tab, open_tab, wait }
import ../reels { Reel }
import ./player { Player, start_aligning, start_cutting }

with test_tabs

test "a link opens its film, and a broken one falls back to another" {
  set_time_limit(120s)
  tab = open_tab("/?film=long-7")
  expect tab.texts(css(".label")) == ["Film no. 7 has 5 frames and 10 relatives."]
  tab.click("Take the frames")
  expect tab.count(css(".strip button")) == 5

  other = open_tab("/?film=long-1000", browser: "other")
  expect other.address() == "/?film=short-112"
  expect other.is_visible("That link doesn't name a film, so here's another.")
}

test "choosing a length gives a new film, and Back returns to the last" {
  set_time_limit(120s)
  tab = open_tab("/")
  tab.click("Short")
  expect tab.address() == "/?film=short-112"
  tab.click("Medium")
  expect tab.address().starts_with("/?film=medium-")
    and tab.has_text(css(".label"), "4 frames and 8 relatives")
  tab.back()
  expect tab.texts(css(".label")) == ["Film no. 112 has 3 frames and 6 relatives."]
}

test "watching again keeps the work, and so does trying a new film" {
  set_time_limit(120s)
  player = start_cutting()
  player.pull(0, 4, 60)
  player.tab.click("Watch again")
  player.tab.click("Back to the sheet")
  expect player.knot(0, 4) == 60

  player.tab.click("New film")
  expect player.tab.address() != "/?film=short-112"
  player.tab.click("Take the frames")
  expect player.progress() == "1 of 3 pinned"
  player.tab.back()
  expect player.knot(0, 4) == 60 and player.tab.is_disabled("Undo")
}

test "the next visit goes on from the last pull that was let go" {
  set_time_limit(120s)
  player = start_cutting()
  player.pull(0, 4, 60)
  player.point_at(player.knot_point(1, 4))
  player.tab.pointer_down()
  player.point_at(player.knot_point(1, 4).moved(50.0, 0.0))
  expect player.knot(1, 4) == 190
  again = Player { ..player, tab: open_tab("/") }
  expect (again.knot(0, 4), again.knot(1, 4)) == (60, 140)
}

test "with one film open in two tabs, the later move is the one that's kept" {
  set_time_limit(120s)
  first = start_cutting()
  second = Player { ..first, tab: open_tab("/") }
  first.pull(0, 4, 60)
  second.pull(1, 4, 200)

  // Holding a knot without moving it isn't a move.
  first.pull(0, 4, 60)
  first.tab.reload()
  expect (first.knot(0, 4), first.knot(1, 4)) == (140, 200)
}

test "a tab that was left open shows the picture that another has finished, and keeps it" {
  set_time_limit(3m)
  forgotten = start_aligning()
  player = start_aligning()
  player.pin(0)
  player.pin(2)
  player.solve()

  // Someone who comes back to a tab does whatever it asks of them.
  if forgotten.progress() == "1 of 3 pinned" { forgotten.pin(0) }
  player.tab.reload()
  expect [player, forgotten].all(it => it.heading() == "Everyone, just once.")
}

test "two tabs with different films don't lose each other's work" {
  set_time_limit(120s)
  other = start_aligning(reel: Reel { length: :medium, number: 112 })
  player = start_aligning()
  other.pin(0)
  player.pin(0)
  other.pin(3)
  player.pin(2)
  player.pull(0, 4, 60)
  other.tab.reload()
  player.tab.reload()
  expect other.progress() == "3 of 4 pinned" and player.knot(0, 4) == 60
}

// This is written out, so that it stays what earlier versions of the page have saved.
test "a save from the first version still opens its finished picture" {
  set_time_limit(120s)
  tab = open_blank_tab()
  tab.store(
    :local,
    "shelf",
    `{"films":[{"reel":{"length":"short","number":3},"pins":[true,true,true],"seams":{"list":[`
      + `[110,280,140,130,130,200,280,280,100],[20,170,160,160,160,110,110,110,110]]}}]}`,
  )
  tab.visit("/")
  expect tab.address() == "/?film=short-3" and tab.is_visible("Everyone, just once.")
}

test "saved progress that has been damaged is ignored" {
  set_time_limit(120s)
  tab = open_blank_tab()
  tab.store(
    :local,
    "shelf",
    `{"films":[{"reel":{"length":"short","number":5},"pins":[true,true,true],"seams":{"list":[[999]]}}]}`,
  )
  tab.visit("/")
  expect tab.address() == "/?film=short-112" and tab.is_visible("Take the frames")
}
