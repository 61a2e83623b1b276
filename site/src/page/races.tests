// A tab that's busy, as while it loads, goes on seeing the storage as it was. What it writes then
// lands on top of whatever the others have saved in the meantime.
import test_tabs { BrowserTab, css, open_blank_tab, wait }
import ../reels { Reel, first_reel }
import ../seams { Seams }
import ./player { Player, album_of, open_film, save_earlier }
import ./samples { all_pinned, cut_a, cut_b, short_26 }

with test_tabs

fn storage_of(tab: BrowserTab) -> Map<Text, Text?> {
  Map.of(tab.stored_keys(:local), key => (key, tab.stored(:local, key)))
}

// What a busy tab writes while it does this. It's in another browser, with a copy of the storage.
fn writes_of(beside: BrowserTab, reel: Reel, play: fn(Player)) -> Map<Text, Text?> {
  before = storage_of(beside)
  blank = open_blank_tab(browser: "busy")
  for key, text in before { blank.store(:local, key, text) }
  blank.close()
  busy = open_film(reel, browser: "busy")
  play(busy)
  var writes = storage_of(busy.tab)
  for key, _ in before { _ = writes.get_or_insert(key, none) }
  busy.tab.close()
  writes.filter((key, text) => (before.get(key) else none) != text)
}

fn land(writes: Map<Text, Text?>, tab: BrowserTab) {
  for key, text in writes { tab.store(:local, key, text) }
}

// One press of the left arrow on this knot makes picture A.
const last_knot = "#knot-0-4"

fn nearly_a() -> Seams {
  var seams = cut_a
  seams.list[0][4] = 90
  seams
}

const long_565 = Reel { length: :long, number: 565 }

test "a picture that's finished while another tab loads stays up, and is saved" {
  set_time_limit(3m)
  save_earlier([all_pinned(short_26, nearly_a())])
  player = open_film(short_26)
  writes = writes_of(player.tab, long_565, _ => {})
  player.tab.press_in(css(last_knot), "left")
  expect player.count() == "Found 1 of 3 pictures"
  land(writes, player.tab)
  expect player.count() == "Found 1 of 3 pictures"
  player.tab.reload()
  expect player.count() == "Found 1 of 3 pictures"
}

fn two_films() -> Player {
  save_earlier([all_pinned(first_reel, Seams.straight(2)), all_pinned(short_26, nearly_a())])
  open_film(short_26)
}

// The first tab has gone by then, so it can't put anything right.
fn land_after_closing(writes: Map<Text, Text?>, player: Player) -> Player {
  player.tab.close()
  blank = open_blank_tab()
  land(writes, blank)
  blank.close()
  open_film(player.film.reel)
}

test "a tab that only looks undoes no move, whichever film it opens and whatever save it finds" {
  set_time_limit(10m)
  player = two_films()
  if each(false, true) {
    sound = player.tab.stored(:local, "shelf") else panic("there's a save")
    player.tab.store(:local, "shelf", "{sound}x", is_heard: false)
  }

  writes = writes_of(player.tab, each(short_26, first_reel, long_565), busy => {
    busy.tab.click("New film")
    _ = album_of(busy.tab)
    busy.tab.click("Short no. 112")
  })

  player.tab.press_in(css("#knot-1-0"), "left")
  moved = player.knots()
  expect moved != nearly_a() and land_after_closing(writes, player).knots() == moved
}

test "no move in a busy tab costs a picture, in any film, even if the tab that found it has gone" {
  set_time_limit(10m)
  (reel, is_finished) = each((first_reel, false), (short_26, false), (short_26, true))
  player = two_films()
  writes = writes_of(player.tab, reel, busy => {
    busy.tab.press_in(css("#knot-1-0"), "left")
    if not is_finished { return }
    busy.tab.click("Straighten")
    busy.finish_with(cut_b)
  })

  player.tab.press_in(css(last_knot), "left")
  after = if each(false, true) {
    land_after_closing(writes, player)
  } else {
    land(writes, player.tab)
    player
  }

  if reel == first_reel { expect after.stamp() == "SHORT 26-1" }
  count = "Found {if is_finished { 2 } else { 1 }} of 3 pictures"
  expect album_of(after.tab).any(it => it.ends_with(count))
}

test "a picture that was put back goes on the shelf with the next move, so its receipt can go" {
  set_time_limit(3m)
  player = two_films()
  writes = writes_of(player.tab, first_reel, busy => busy.tab.press_in(css("#knot-1-0"), "left"))
  player.tab.press_in(css(last_knot), "left")
  land(writes, player.tab)
  wait(2h)
  player.tab.click("Cut it again")
  expect player.tab.stored_keys(:local) == ["shelf"]
  player.tab.reload()
  player.tab.click("Back to the print")
  expect player.stamp() == "SHORT 26-1" and player.count() == "Found 1 of 3 pictures"
}
