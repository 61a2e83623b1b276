import test_tabs { css, open_tab }
import ../geometry { point }
import ../progress { Progress }
import ../reels { Reel }
import ./player { Player, open_with, start_aligning, start_cutting }
import ./samples { all_pinned, old_short_3, own_cut, save_of }

with test_tabs

test "a link opens its film, and a broken one falls back to another" {
  set_time_limit(120s)
  tab = open_tab("/?film=long-7")
  expect tab.texts(css(".label")) == ["Film no. 7 has 5 frames and 10 relatives."]
  tab.click("Take the frames")
  expect tab.count(css(".strip button")) == 5

  other = open_tab("/?film=long-1000", browser: "other")
  expect other.address() == "/?film=short-112"
  expect other.is_visible("That link doesn't name a film, so here's another.")
}

test "choosing a length gives a new film, and Back returns to the last" {
  set_time_limit(120s)
  tab = open_tab("/")
  tab.click("Short")
  expect tab.address() == "/?film=short-112"
  tab.click("Medium")
  expect tab.address().starts_with("/?film=medium-")
    and tab.has_text(css(".label"), "4 frames and 8 relatives")
  tab.back()
  expect tab.texts(css(".label")) == ["Film no. 112 has 3 frames and 6 relatives."]
}

test "watching again keeps the work, and so does trying a new film" {
  set_time_limit(120s)
  player = start_cutting()
  player.pull(0, 4, 60)
  player.tab.click("Watch again")
  player.tab.click("Back to the sheet")
  expect player.knot(0, 4) == 60

  player.tab.click("New film")
  expect player.tab.address() != "/?film=short-112"
  player.tab.click("Take the frames")
  expect player.progress() == "1 of 3 pinned"
  player.tab.back()
  expect player.knot(0, 4) == 60 and player.tab.is_disabled("Undo")
}

test "the next visit goes on from the last pull that was let go" {
  set_time_limit(120s)
  player = start_cutting()
  player.pull(0, 4, 60)
  player.point_at(player.knot_point(1, 4))
  player.tab.pointer_down()
  player.point_at(player.knot_point(1, 4).moved(50.0, 0.0))
  expect player.knot(1, 4) == 190
  again = Player { ..player, tab: open_tab("/") }
  expect (again.knot(0, 4), again.knot(1, 4)) == (60, 140)
}

test "with one film open in two tabs, each has the cuts of both, and can't undo the other's" {
  set_time_limit(120s)
  first = start_cutting()
  second = Player { ..first, tab: open_tab("/") }
  first.pull(0, 4, 60)
  second.pull(1, 4, 200)
  expect first.tab.is_disabled("Undo") and second.tab.is_enabled("Undo")
  expect [first, second].all(it => (it.knot(0, 4), it.knot(1, 4)) == (60, 200))
  second.tab.click("Undo")
  first.tab.reload()
  expect (first.knot(0, 4), first.knot(1, 4)) == (60, 140)
}

test "a cut that's made while another tab holds a knot is kept, however that pull ends" {
  set_time_limit(120s)
  is_given_up = each(false, true)
  first = start_cutting()
  second = Player { ..first, tab: open_tab("/") }
  first.point_at(point(420.0, 220.0))
  first.tab.pointer_down()
  first.point_at(point(340.0, 220.0))
  second.pull(0, 5, 200)
  if is_given_up { first.tab.press("escape") }
  first.tab.pointer_up()
  want = (if is_given_up { 140 } else { 60 }, 200)
  expect [first, second].all(it => (it.knot(0, 4), it.knot(0, 5)) == want)
}

test "a frame stays loose while another tab pins a different one" {
  set_time_limit(120s)
  first = start_aligning()
  second = start_aligning()
  first.slide_into_place(0)
  second.pin(2)
  expect first.progress() == "2 of 3 pinned"
  for _ in 0..6 { first.tab.press("q") }
  expect [first, second].all(it => it.progress() == "1 of 6 just once")
}

// A browser doesn't tell a frozen tab what the others have saved.
test "a tab that never heard of a finished picture doesn't overwrite it" {
  set_time_limit(120s)
  (reel, seams) = own_cut(:short)
  player = start_aligning(reel: reel)
  finished = all_pinned(reel, seams)
  player.tab.store(:local, "shelf", save_of([finished]), is_heard: false)
  player.pin(0)
  expect player.heading() == "Everyone, just once."
  expect player.tab.stored(:local, "shelf") == save_of([Progress { ..finished, pictures: [seams] }])
}

test "when the browser's storage is full, cuts last until the tab is closed" {
  set_time_limit(120s)
  player = start_cutting()
  player.tab.set_storage_full(true)
  player.pull(0, 4, 60)
  player.pull(0, 5, 70)
  expect player.tab.is_enabled("Undo")
  player.tab.click("New film")
  player.tab.back()
  expect (player.knot(0, 4), player.knot(0, 5)) == (60, 70)
}

test "a tab that was left open shows the picture that another has finished, and keeps it" {
  set_time_limit(3m)
  forgotten = start_aligning()
  player = start_aligning()
  player.pin(0)
  player.pin(2)
  player.solve()

  // Someone who comes back to a tab does whatever it asks of them.
  if forgotten.progress() == "1 of 3 pinned" { forgotten.pin(0) }
  player.tab.reload()
  expect [player, forgotten].all(it => it.heading() == "Everyone, just once.")
}

test "two tabs with different films don't lose each other's work" {
  set_time_limit(120s)
  other = start_aligning(reel: Reel { length: :medium, number: 112 })
  player = start_aligning()
  other.pin(0)
  player.pin(0)
  other.pin(3)
  player.pin(2)
  player.pull(0, 4, 60)
  other.tab.reload()
  player.tab.reload()
  expect other.progress() == "3 of 4 pinned" and player.knot(0, 4) == 60
}

test "a save from the first version still opens its finished picture" {
  set_time_limit(120s)
  tab = open_with(old_short_3)
  expect tab.address() == "/?film=short-3" and tab.is_visible("Everyone, just once.")
}

test "saved progress that has been damaged is ignored" {
  set_time_limit(120s)
  tab = open_with(
    `{"films":[{"reel":{"length":"short","number":5},"pins":[true,true,true],"seams":{"list":[[999]]}}]}`
  )
  expect tab.address() == "/?film=short-112" and tab.is_visible("Take the frames")
}

test "the next visit opens the film that was last opened or played, in any tab" {
  set_time_limit(3m)
  player = start_cutting()
  open_tab("/?film=long-7").close()
  expect open_tab("/").address() == "/?film=long-7"
  player.pull(0, 4, 60)
  expect open_tab("/").address() == "/?film=short-112"
}
