// A film remembers its print, which is the last picture of it that was finished.
import test_tabs
import ../geometry { point }
import ../progress { Progress }
import ../seams { Seams }
import ./player { Player, resume, resume_from, start_cutting }
import ./samples { old_short_3, own_cut, save_of }

with test_tabs

const straight = Seams.straight(2)
const short_3 = own_cut(:short).0
const first_cut = own_cut(:short).1
const first_caption = "From left: Grandma, Mom, Biscuit, Dad, Poppy and Grandpa"

const second_cut = Seams {
  list: [[192, 192, 97, 97, 97, 193, 193, 90, 90], [83, 83, 229, 229, 229, 80, 80, 80, 180]],
}

const second_caption = "From left: Grandma, Mom, Poppy, Biscuit, Dad and Grandpa"

fn finished_by_hand() -> Player {
  player = resume(short_3, straight)
  player.finish_with(first_cut)
  player
}

test "the print outlasts Cut it again, a reload and another film, until it's finished again" {
  set_time_limit(5m)
  player = if each(false, true) { resume_from(old_short_3, short_3) } else { finished_by_hand() }
  tab = player.tab
  tab.click("Cut it again")
  tab.reload()
  tab.click("New film")
  tab.back()
  expect tab.is_disabled("Straighten") and player.saved_seams() == straight
  tab.click("Back to the print")
  expect player.caption() == first_caption and player.saved_seams() == first_cut
  tab.press("ctrl+z")
  expect tab.is_disabled("Straighten") and tab.is_visible("Back to the print")

  player.finish_with(second_cut)
  tab.click("Cut it again")
  tab.click("Back to the print")
  expect player.caption() == second_caption and player.saved_seams() == second_cut
}

test "a film that was never finished has no print to go back to" {
  set_time_limit(120s)
  player = start_cutting()
  player.pull(0, 4, 60)
  expect player.tab.is_visible("Straighten") and not player.tab.is_visible("Back to the print")
}

fn print_after_a_reload(player: Player) -> Seams? {
  player.tab.reload()
  player.tab.click("Back to the print")
  player.saved_seams()
}

test "finishing by Undo or Redo replaces the print, however briefly it shows" {
  set_time_limit(5m)
  player = resume(short_3, first_cut)
  player.tab.click("Cut it again")
  player.finish_with(second_cut)
  player.tab.press("ctrl+z")
  while player.heading() != "Everyone, just once." { player.tab.press("ctrl+z") }
  player.tab.press("ctrl+shift+z")
  is_redone = each(false, true)
  if is_redone {
    for _ in 0..18 { player.tab.press("ctrl+shift+z") }
    player.tab.press("ctrl+z")
  }

  expect print_after_a_reload(player) == if is_redone { second_cut } else { first_cut }
}

// Saves short-3 as another tab would.
fn save_elsewhere(player: Player, seams: Seams, set_aside: Seams?, is_heard: Bool) {
  theirs = Progress { reel: short_3, pins: [true, true, true], seams, set_aside }
  player.tab.store(:local, "shelf", save_of([theirs]), is_heard: is_heard)
}

test "a seam that only passes through the right place makes no print, and replaces none" {
  set_time_limit(3m)
  earlier = each(none, some(second_cut))
  var nearly = first_cut
  nearly.bend(0, 6, 420)
  player = resume(short_3, nearly)
  save_elsewhere(player, nearly, earlier, true)
  player.point_at(point(420.0, 330.0))
  player.tab.pointer_down()
  player.point_at(point(560.0, 330.0))
  expect player.progress() == "6 of 6 just once"
  player.point_at(point(430.0, 330.0))
  player.tab.pointer_up()
  expect player.tab.is_visible("Back to the print") == (earlier is not none)
  if earlier is not none { expect print_after_a_reload(player) == earlier }
}

// A browser doesn't tell a frozen tab what the others have saved.
test "whatever a tab that's out of date does, the print is the last one that was made" {
  set_time_limit(5m)
  player = resume(short_3, first_cut)
  player.tab.click("Cut it again")
  save_elsewhere(player, each(straight, second_cut), second_cut, false)
  if each(false, true) {
    player.tab.click("Back to the print")
    expect player.caption() == second_caption and player.saved_seams() == second_cut
  } else {
    player.pull(1, 3, 0)
    expect print_after_a_reload(player) == second_cut
  }
}

test "a saved print that doesn't finish its film isn't offered" {
  set_time_limit(120s)
  player = resume(short_3, straight)
  save_elsewhere(player, straight, first_cut, true)
  expect player.tab.is_visible("Back to the print")
  save_elsewhere(player, straight, each(straight, own_cut(:long).1), true)
  expect not player.tab.is_visible("Back to the print")
}

test "the print says how many of the film's pictures have been found" {
  set_time_limit(3m)
  only = start_cutting()
  only.solve()
  expect only.count() == "Found 1 of 1 picture"
  only.tab.close()

  player = resume_from(old_short_3, short_3)
  expect player.count() == "Found 1 of 2 pictures"
  player.tab.click("Cut it again")
  player.finish_with(second_cut)
  expect player.count() == "Found 2 of 2 pictures"
  player.tab.reload()
  expect player.count() == "Found 2 of 2 pictures"
}
