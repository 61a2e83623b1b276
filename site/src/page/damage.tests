// What becomes of a save that has been damaged.
import json
import test_tabs { BrowserTab, open_blank_tab }
import ../film { make_film }
import ../reels { Length, Reel }

with test_tabs

const notice = "Some saved work couldn't be read."

// A finished film, as it's written in a save.
fn finished(length: Length, number: Int) -> Text {
  json.fill(
    `{"reel":{"length":?,"number":?},"pins":?,"seams":{"list":?}}`,
    length.name,
    number,
    List.filled(length.frame_count, true),
    make_film(Reel { length, number }).solution.list,
  )
}

const short_5 =
  `{"reel":{"length":"short","number":5},"pins":[true,true,true],"seams":{"list":[[999]]}}`

fn save_around(entry: Str) -> Text {
  `{"films":[` + [finished(:short, 112), entry, finished(:medium, 7)].join(",") + "]}"
}

fn open_with(save: Str) -> BrowserTab {
  tab = open_blank_tab()
  tab.store(:local, "shelf", save)
  tab.visit("/?film=short-112")
  tab.set_frame_rate(5)
  tab
}

test "only the damaged film starts afresh, and the page says so on that visit alone" {
  set_time_limit(120s)
  save = save_around(short_5)
  tab = open_with(save)
  expect tab.is_visible("Everyone, just once.") and tab.is_visible(notice)
  tab.reload()
  expect tab.is_visible("Everyone, just once.") and not tab.is_visible(notice)
  tab.visit("/?film=medium-7")
  expect tab.is_visible("Everyone, just once.") and not tab.is_visible(notice)
  tab.visit("/?film=short-5")
  expect tab.is_visible("Take the frames") and not tab.is_visible(notice)
  expect tab.stored(:local, "shelf.unread") == save
}

test "the page says so when nothing can be rescued, too" {
  set_time_limit(120s)
  tab = open_with("nonsense")
  expect tab.is_visible("Take the frames") and tab.is_visible(notice)
  tab.reload()
  expect tab.is_visible("Take the frames") and not tab.is_visible(notice)
  expect tab.stored(:local, "shelf.unread") == "nonsense"
}
