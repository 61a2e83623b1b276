// A tab that's busy, as while it loads, goes on seeing the storage as it was. What it writes then
// lands on top of whatever the others have saved in the meantime.
import test_tabs { BrowserTab, css, open_blank_tab }
import ../reels { Reel }
import ../seams { Seams }
import ./player { Player, all_pinned, cut_a, open_film, save_earlier, short_26 }

with test_tabs

fn storage_of(tab: BrowserTab) -> Map<Text, Text?> {
  Map.of(tab.stored_keys(:local), key => (key, tab.stored(:local, key)))
}

// What a busy tab writes while it does this. It's in another browser, with a copy of the storage.
fn writes_of(beside: BrowserTab, reel: Reel, play: fn(Player)) -> Map<Text, Text?> {
  before = storage_of(beside)
  blank = open_blank_tab(browser: "busy")
  for key, text in before { blank.store(:local, key, text) }
  blank.close()
  busy = open_film(reel, browser: "busy")
  play(busy)
  var writes = storage_of(busy.tab)
  for key, _ in before { _ = writes.get_or_insert(key, none) }
  busy.tab.close()
  writes.filter((key, text) => (before.get(key) else none) != text)
}

fn land(writes: Map<Text, Text?>, tab: BrowserTab) {
  for key, text in writes { tab.store(:local, key, text) }
}

// One press of the left arrow on this knot makes picture A.
const last_knot = "#knot-0-4"

fn nearly_a() -> Seams {
  var seams = cut_a
  seams.list[0][4] = 90
  seams
}

const long_565 = Reel { length: :long, number: 565 }

test "a picture that's finished while another tab loads stays up, and is saved" {
  set_time_limit(3m)
  save_earlier([all_pinned(short_26, nearly_a())])
  player = open_film(short_26)
  writes = writes_of(player.tab, long_565, _ => {})
  player.tab.press_in(css(last_knot), "left")
  expect player.count() == "Found 1 of 3 pictures"
  land(writes, player.tab)
  expect player.count() == "Found 1 of 3 pictures"
  player.tab.reload()
  expect player.count() == "Found 1 of 3 pictures"
}
