// Two tabs keep in step, and neither loses the other's work.
import test_tabs { open_tab }
import ../geometry { point }
import ../progress { Progress }
import ../reels { Reel }
import ./player { Player, start_aligning, start_cutting }
import ./samples { all_pinned, own_cut, save_of }

with test_tabs

test "with one film open in two tabs, each has the cuts of both, and can't undo the other's" {
  set_time_limit(120s)
  first = start_cutting()
  second = Player { ..first, tab: open_tab("/") }
  first.pull(0, 4, 60)
  second.pull(1, 4, 200)
  expect first.tab.is_disabled("Undo") and second.tab.is_enabled("Undo")
  expect [first, second].all(it => (it.knot(0, 4), it.knot(1, 4)) == (60, 200))
  second.tab.click("Undo")
  first.tab.reload()
  expect (first.knot(0, 4), first.knot(1, 4)) == (60, 140)
}

test "a cut that's made while another tab holds a knot is kept, however that pull ends" {
  set_time_limit(120s)
  is_given_up = each(false, true)
  first = start_cutting()
  second = Player { ..first, tab: open_tab("/") }
  first.point_at(point(420.0, 220.0))
  first.tab.pointer_down()
  first.point_at(point(340.0, 220.0))
  second.pull(0, 5, 200)
  if is_given_up { first.tab.press("escape") }
  first.tab.pointer_up()
  want = (if is_given_up { 140 } else { 60 }, 200)
  expect [first, second].all(it => (it.knot(0, 4), it.knot(0, 5)) == want)
}

test "a frame stays loose while another tab pins a different one" {
  set_time_limit(120s)
  first = start_aligning()
  second = start_aligning()
  first.slide_into_place(0)
  second.pin(2)
  expect first.progress() == "2 of 3 pinned"
  for _ in 0..6 { first.tab.press("q") }
  expect [first, second].all(it => it.progress() == "1 of 6 just once")
}

// A browser doesn't tell a frozen tab what the others have saved.
test "a tab that never heard of a finished picture doesn't overwrite it" {
  set_time_limit(120s)
  (reel, seams) = own_cut(:short)
  player = start_aligning(reel: reel)
  finished = all_pinned(reel, seams)
  player.tab.store(:local, "shelf", save_of([finished]), is_heard: false)
  player.pin(0)
  expect player.heading() == "Everyone, just once."
  expect player.tab.stored(:local, "shelf") == save_of([Progress { ..finished, pictures: [seams] }])
}

test "a tab that was left open shows the picture that another has finished, and keeps it" {
  set_time_limit(3m)
  forgotten = start_aligning()
  player = start_aligning()
  player.pin(0)
  player.pin(2)
  player.solve()

  // Someone who comes back to a tab does whatever it asks of them.
  if forgotten.progress() == "1 of 3 pinned" { forgotten.pin(0) }
  player.tab.reload()
  expect [player, forgotten].all(it => it.heading() == "Everyone, just once.")
}

test "two tabs with different films don't lose each other's work" {
  set_time_limit(120s)
  other = start_aligning(reel: Reel { length: :medium, number: 112 })
  player = start_aligning()
  other.pin(0)
  player.pin(0)
  other.pin(3)
  player.pin(2)
  player.pull(0, 4, 60)
  other.tab.reload()
  player.tab.reload()
  expect other.progress() == "3 of 4 pinned" and player.knot(0, 4) == 60
}
