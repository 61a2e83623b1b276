// What becomes of a save that has been damaged.
import json
import test_tabs { BrowserTab, css, open_blank_tab }
import ../film { make_film }
import ../progress { Progress }
import ../reels { Length, Reel, first_reel }
import ../seams { Seams }
import ./player {
  album_of, blank_tab_with, open_film, open_with, resume, save_earlier, start_aligning,
}
import ./samples { all_pinned, caption_a, cut_a, cut_b, cut_c, short_26 }

with test_tabs

const notice = "Some saved work couldn't be read."
const first_film = "/?film=short-112"

// A finished film, as it's written in a save.
fn finished(length: Length, number: Int) -> Text {
  json.fill(
    `{"reel":{"length":?,"number":?},"pins":?,"seams":{"list":?}}`,
    length.name,
    number,
    List.filled(length.frame_count, true),
    make_film(Reel { length, number }).solution.list,
  )
}

const short_5 =
  `{"reel":{"length":"short","number":5},"pins":[true,true,true],"seams":{"list":[[999]]}}`

fn save_around(entry: Str) -> Text {
  `{"films":[` + [finished(:short, 112), entry, finished(:medium, 7)].join(",") + "]}"
}

test "saved progress that has been damaged is ignored" {
  set_time_limit(120s)
  tab = open_with(`{"films":[` + short_5 + "]}")
  expect tab.address() == "/?film=short-112" and tab.is_visible("Take the frames")
}

test "only the damaged film starts afresh, and the page says so on that visit alone" {
  set_time_limit(120s)
  save = save_around(short_5)
  tab = open_with(save, address: first_film)
  expect tab.is_visible("Everyone, just once.") and tab.is_visible(notice)
  tab.reload()
  expect tab.is_visible("Everyone, just once.") and not tab.is_visible(notice)
  tab.visit("/?film=medium-7")
  expect tab.is_visible("Everyone, just once.") and not tab.is_visible(notice)
  tab.visit("/?film=short-5")
  expect tab.is_visible("Take the frames") and not tab.is_visible(notice)
  expect tab.stored(:local, "shelf.unread") == save
}

test "the page says so when nothing can be rescued, too" {
  set_time_limit(120s)
  tab = open_with("nonsense", address: first_film)
  expect tab.is_visible("Take the frames") and tab.is_visible(notice)
  tab.reload()
  expect tab.is_visible("Take the frames") and not tab.is_visible(notice)
  expect tab.stored(:local, "shelf.unread") == "nonsense"
}

// Some of these leave the save as JSON, and some don't. The last hides the films that follow it.
const damaged_entries: List<Text> = [
  "null",
  "",
  `{"reel":{"length":"epic","number":5},"pins":[],"seams":{"list":[]}}`,
  `{"reel":{"length":"short","number":5},"pins":[true,tr`,
  `{"reel":{"length":"sho`,
  `}]}`,
  `{"reel":{"length":"short","number":5},"pins":[],"seams":{"list":[[1,1,1,1,1,1,1,1,1]]}}],"x":[0`,
]

fn expect_both_prints(tab: BrowserTab, save: Str) {
  expect tab.is_visible(notice) and tab.stored(:local, "shelf.unread") == save
  for code in ["short-112", "medium-7"] {
    tab.visit("/?film={code}")
    expect tab.is_visible("Everyone, just once.") and not tab.is_visible(notice)
  }
}

test "however one film's entry is damaged, the films on both sides of it keep their work" {
  set_time_limit(10m)
  save = save_around(damaged_entries[each(0..damaged_entries.size)])
  expect_both_prints(open_with(save, address: first_film), save)
}

test "damage that's done while the page is open costs no other film either, heard or not" {
  set_time_limit(3m)
  player = start_aligning(reel: Reel { length: :short, number: 3 })
  save = save_around(short_5)
  player.tab.store(:local, "shelf", save, is_heard: each(true, false))
  player.pin(0)
  expect_both_prints(player.tab, save)
  player.tab.visit("/?film=short-3")
  expect player.progress() == "2 of 3 pinned"
}

test "with no room to mend the save, its films can be played, and the old text isn't lost" {
  set_time_limit(3m)
  save = save_around(short_5)
  tab = blank_tab_with(save)
  tab.set_storage_full(true)
  tab.visit(first_film)
  tab.click("Cut it again")
  tab.click("New film")
  tab.back()
  expect tab.is_visible("Back to the print") and tab.count(css(".toast", showing: notice)) == 1
  expect tab.stored(:local, "shelf") == save
}

test "a page that's open when the whole save is ruined puts back the films that it had" {
  set_time_limit(120s)
  tab = open_with(save_around(finished(:short, 5)), address: first_film)
  expect not tab.is_visible(notice)
  tab.store(:local, "shelf", "nonsense")
  expect_both_prints(tab, "nonsense")
}

test "a damaged picture isn't counted, and the film keeps its other" {
  set_time_limit(3m)
  (knots, is_noticed) = each(("[[999]]", true), ("[[1,1,1,1,1,1,1,1,1]]", false))
  other = "[[110,280,140,130,130,200,280,280,100],[20,170,160,160,160,110,110,110,110]]"
  for (first, count) in [(knots, "Found 1 of 2 pictures"), (other, "Found 2 of 2 pictures")] {
    entry = finished(:short, 3)
    pictures = `,"pictures":[{"list":` + first + `},{"list":` + knots + "}]}"
    tab = open_with(save_around(entry[..entry.size - 1] + pictures), address: first_film)
    expect tab.is_visible(notice) == is_noticed
    tab.visit("/?film=short-3")
    expect tab.is_visible(count)
    tab.close()
  }
}

// Damages a save that has short-26 finished with its third picture, with the page closed.
fn spoil_three_pictures(is_just_played: Bool, spoil: fn(Str) -> Text) {
  if is_just_played {
    save_earlier([all_pinned(short_26, cut_a)])
    player = open_film(short_26)
    for cut in [cut_b, cut_c] {
      player.tab.click("Cut it again")
      player.finish_with(cut)
    }

    player.tab.close()
  } else {
    save_earlier([Progress { ..all_pinned(short_26, cut_c), pictures: [cut_a, cut_b, cut_c] }])
  }

  tab = open_blank_tab()
  tab.store(:local, "shelf", spoil(tab.stored(:local, "shelf") else panic("there's a save")))
  tab.close()
}

test "one bad character in a saved picture costs just that picture" {
  set_time_limit(5m)
  (is_just_played, spoiled) = each((false, "[[x45"), (false, "[245"), (true, "[[x45"))
  spoil_three_pictures(is_just_played, save => save.replace("[[245", spoiled))
  player = open_film(short_26)
  for is_first_visit in [true, false] {
    expect player.tab.is_visible(notice) == is_first_visit
    expect player.count() == "Found 2 of 3 pictures" and player.stamp() == "SHORT 26-2"
    player.tab.reload()
  }
}

test "a save that's cut short in its last picture still has it, if the film's seams make it" {
  set_time_limit(3m)
  spoil_three_pictures(false, save => "{save[..save.size - 20]}")
  player = open_film(short_26)
  expect player.tab.is_visible(notice)
  expect player.count() == "Found 3 of 3 pictures" and player.stamp() == "SHORT 26-3"
}

test "the damaged text stays until the next move, and its copy stays after that" {
  set_time_limit(3m)
  spoil_three_pictures(false, save => save.replace("[[245", "[[x45"))
  player = open_film(short_26)
  tab = player.tab
  damaged = tab.stored(:local, "shelf") else panic("there's a save")
  expect damaged.contains("[[x45") and tab.stored(:local, "shelf.unread") == damaged
  expect tab.stored_keys(:local).sorted() == ["shelf", "shelf.unread", "shelf/mended"]

  tab.click("Cut it again")
  expect tab.stored(:local, "shelf/mended") is none
  expect tab.stored(:local, "shelf.unread") == damaged
  tab.reload()
  expect not tab.is_visible(notice)
  tab.click("Back to the print")
  expect player.count() == "Found 2 of 3 pictures" and player.stamp() == "SHORT 26-2"
}

test "a picture whose damage leaves the save readable comes back from its receipt, but goes last" {
  set_time_limit(5m)
  player = resume(short_26, Seams.straight(2))
  tab = player.tab
  player.finish_with(cut_a)
  tab.click("Cut it again")
  player.finish_with(cut_b)
  sound = tab.stored(:local, "shelf") else panic("there's a save")
  tab.store(:local, "shelf", sound.replace("245,62,62,", "245,62,262,"), is_heard: false)
  tab.reload()
  expect not tab.is_visible(notice)
  expect player.count() == "Found 2 of 3 pictures" and player.stamp() == "SHORT 26-1"
  _ = album_of(tab)
  tab.click("Picture 2 of Short no. 26")
  expect player.large_picture().caption() == caption_a
}

test "damaged notes cost no work, bring no notice, and go with the next move" {
  set_time_limit(5m)
  save_earlier([
    all_pinned(first_reel, make_film(first_reel).solution),
    all_pinned(short_26, Seams.straight(2)),
  ])
  player = open_film(short_26)
  tab = player.tab
  player.finish_with(cut_a)
  tab.visit(first_film)
  notes = tab.stored_keys(:local).filter(key => key.starts_with("shelf/"))
  expect notes.size == 2  // One has the visit, and the other is A's receipt.
  for key in notes { tab.store(:local, key, "nonsense") }

  tab.visit("/")
  expect tab.address() == "/?film=short-26" and player.count() == "Found 1 of 3 pictures"
  expect not tab.is_visible(notice)
  expect album_of(tab) == [
    "Short no. 26 Finished Found 1 of 3 pictures",
    "Short no. 112 Finished Found 1 of 1 picture",
  ]

  tab.click("Close the album")
  tab.click("Cut it again")
  expect tab.stored_keys(:local) == ["shelf"]
}
