// What becomes of moves that are made while the browser's storage is full.
import random
import test_tabs { css }
import ../reels { first_reel }
import ../seams { Seams }
import ./player { Player, album_of, open_film, resume, save_earlier, start_cutting }
import ./samples { all_pinned, caption_b, cut_a, cut_b, cut_c, short_26 }

with test_tabs

const notice = "Your changes couldn't be saved on this device."

test "a tab that once failed to save goes on saving, and keeps what another tab has saved" {
  set_time_limit(5m)
  save_earlier([all_pinned(first_reel, Seams.straight(2)), all_pinned(short_26, cut_a)])
  first = open_film(short_26)
  first.tab.set_storage_full(true)
  first.tab.click("Cut it again")
  expect first.tab.is_visible(notice)
  first.tab.set_storage_full(false)
  open_film(first_reel).solve()

  first.finish_with(cut_b)
  expect not first.tab.is_visible(notice)
  first.tab.reload()
  expect first.count() == "Found 2 of 3 pictures" and first.stamp() == "SHORT 26-2"
  expect album_of(first.tab) == [
    "Short no. 26 Finished Found 2 of 3 pictures",
    "Short no. 112 Finished Found 1 of 1 picture",
  ]
}

// Each tab bends a seam of its own, in either of two films, so no move takes back another.
test "however the room comes and goes, a move saves all that its tab has done, or else says so" {
  set_time_limit(10m)
  var rng = random.new(each(0..4))
  reels = [first_reel, short_26]
  save_earlier(reels.map(reel => all_pinned(reel, Seams.straight(2))))
  players = reels.map(reel => open_film(reel))
  var made = List.filled(2, Seams.straight(2))
  var saved = copy made
  for _ in 0..12 {
    (seam, film, knot, is_full) = (rng.below(2), rng.below(2), rng.below(9), rng.chance(0.5))
    player = Player { ..players[film], tab: players[seam].tab }
    for it in players { it.tab.set_storage_full(is_full) }
    if player.tab.address() != "/?film={reels[film].code()}" {
      player.tab.click("Album")
      player.tab.click(reels[film].title())
    }

    if player.tab.is_visible(notice) { player.tab.click("Dismiss") }
    player.tab.press_in(css("#knot-{seam}-{knot}"), "left")
    made[film].list[seam][knot] -= 4
    if not is_full {
      for each_film in 0..2 { saved[each_film].list[seam] = made[each_film].list[seam] }
    }

    expect player.tab.is_visible(notice) == is_full
    expect players.map(it => it.saved_seams()) == saved.map(it => some(it))
    expect player.knots().list[seam] == made[film].list[seam]
    expect player.knots().list[1 - seam] == saved[film].list[1 - seam]
  }
}

test "when the browser's storage is full, cuts last until the tab is closed" {
  set_time_limit(120s)
  player = start_cutting()
  player.tab.set_storage_full(true)
  player.pull(0, 4, 60)
  player.pull(0, 5, 70)
  expect player.tab.is_enabled("Undo")
  player.tab.click("New film")
  player.tab.back()
  expect (player.knot(0, 4), player.knot(0, 5)) == (60, 70)
}

test "OK takes the notice away, and it comes back just once for the moves that follow" {
  set_time_limit(120s)
  player = resume(short_26, Seams.straight(2))
  tab = player.tab
  tab.set_storage_full(true)
  tab.press_in(css("#knot-0-4"), "left")
  expect tab.is_visible(notice)
  tab.click("OK")
  expect not tab.is_visible(notice)
  for _ in 0..2 { tab.press_in(css("#knot-0-4"), "left") }
  expect tab.count(css(".toast", showing: notice)) == 1 and player.knot(0, 4) == 128
}

test "a picture that couldn't be saved goes after one that another tab saves later" {
  set_time_limit(5m)
  save_earlier([all_pinned(short_26, cut_a)])
  (first, second) = (open_film(short_26), open_film(short_26))
  first.tab.click("Cut it again")
  first.tab.set_storage_full(true)
  first.finish_with(cut_b)
  expect first.stamp() == "SHORT 26-2" and first.tab.is_visible(notice)

  first.tab.set_storage_full(false)
  second.finish_with(cut_c)
  expect second.count() == "Found 2 of 3 pictures" and second.stamp() == "SHORT 26-2"
  expect first.count() == "Found 3 of 3 pictures" and first.stamp() == "SHORT 26-2"
  expect first.caption() == second.caption() and first.caption() != caption_b
  _ = album_of(first.tab)
  first.tab.click("Picture 3 of Short no. 26")
  expect first.large_picture().caption() == caption_b
}

test "opening a film saves the moves that are waiting, if there's room by then" {
  set_time_limit(3m)
  save_earlier([all_pinned(short_26, cut_a), all_pinned(first_reel, Seams.straight(2))])
  player = open_film(first_reel)
  player.tab.set_storage_full(true)
  player.pull(0, 4, 60)
  player.tab.set_storage_full(false)
  chosen = each(first_reel, short_26)
  player.tab.click("Album")
  player.tab.click(chosen.title())
  expect player.saved_seams()?.list[0][4] == 60 and not player.tab.is_visible(notice)
  expect album_of(player.tab)[0].starts_with(chosen.title())
}
