// Looking for another of a film's pictures.
import test_tabs { css, open_tab }
import ../film { make_film }
import ../pictures { all_pictures }
import ../pull { knot_point }
import ../reels { Reel }
import ../seams { Seams }
import ./player { Player, resume, start_cutting }
import ./samples { first_of_20, short_20, short_26 }

with test_tabs

const repeat = "You have this one already."

fn searching() -> Player {
  player = resume(short_20, first_of_20)
  player.tab.click("Find another")
  player
}

test "a film with one picture offers no other" {
  set_time_limit(120s)
  player = start_cutting()
  player.solve()
  expect player.count() == "Found 1 of 1 picture" and not player.tab.is_visible("Find another")
}

test "a search goes on through a picture that was found before, and ends at a new one" {
  set_time_limit(3m)
  player = resume(short_20, Seams.straight(2))
  player.finish_with(first_of_20)
  expect player.count() == "Found 1 of 2 pictures"
  player.tab.click("Find another")
  expect player.knots() == first_of_20
  player.pull(1, 3, 250)
  expect player.status() == repeat and player.knot(1, 3) == 250
  for (knot, offset) in [(4, 280), (5, 250), (6, 150)] { player.pull(1, knot, offset) }
  expect player.count() == "Found 2 of 2 pictures" and not player.tab.is_visible("Find another")
}

test "a repeat becomes the print, and Back to the print, a reload or another film ends the search" {
  set_time_limit(5m)
  player = searching()
  player.pull(1, 3, 250)
  match each("print", "reload", "film") {
    "print" => player.tab.click("Back to the print")
    "reload" => player.tab.reload()
    else => {
      player.tab.click("New film")
      player.tab.back()
    }
  }

  expect player.count() == "Found 1 of 2 pictures" and player.saved_seams()?.list[1][3] == 250

  // Outside a search, any finished picture comes up.
  player.tab.click("Cut it again")
  player.tab.click("Undo")
  expect player.heading() == "Everyone, just once."
}

test "straightening, undoing and watching again don't end a search" {
  set_time_limit(120s)
  player = searching()
  player.tab.click("Straighten")
  expect player.status() != repeat
  player.tab.click("Watch again")
  player.tab.click("Back to the sheet")
  player.tab.click("Undo")
  expect player.status() == repeat
}

test "a new picture ends the search while others are still left, and then counts as a repeat" {
  set_time_limit(3m)
  [first, second, _] =
    all_pictures(make_film(short_26)).values() else panic("it has three pictures")
  player = resume(short_26, first)
  player.tab.click("Find another")
  player.tab.click("Straighten")
  player.finish_with(second)
  expect player.count() == "Found 2 of 3 pictures"
  player.tab.click("Find another")
  expect player.status() == repeat and player.tab.count(css(".knot")) == 18
}

test "a search ends when another tab finds the last picture" {
  set_time_limit(3m)
  player = searching()
  other = Player { ..player, tab: open_tab("/") }
  other.tab.click("Find another")
  other.make_second_of_20()
  expect [player, other].all(it => it.count() == "Found 2 of 2 pictures")
}

fn sees_dashes_of(player: Player, seams: Seams) -> Bool {
  [(0, 2), (0, 5), (1, 2), (1, 5)].all(((seam, knot)) => {
    (from, to) = (knot_point(seams, seam, knot), knot_point(seams, seam, knot + 1))
    player.sees_hint(from.toward(to, 0.3), from.toward(to, 0.7))
  })
}

test "the hints draw a picture that's missing, in a search or not, and the maker's if none is" {
  set_time_limit(5m)
  film = make_film(Reel { length: :short, number: 3 })
  [makers, other] = all_pictures(film).values() else panic("it has two pictures")
  player = resume(film.reel, makers)
  player.tab.click(each("Find another", "Cut it again"))
  if player.tab.is_enabled("Straighten") { player.tab.click("Straighten") }
  for _ in 0..2 { player.tab.click("Hint") }
  expect sees_dashes_of(player, other) and not sees_dashes_of(player, makers)

  player.finish_with(other)
  player.tab.click("Cut it again")
  for _ in 0..2 { player.tab.click("Hint") }
  expect sees_dashes_of(player, makers) and not sees_dashes_of(player, other)
}
