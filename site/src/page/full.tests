// What becomes of moves that are made while the browser's storage is full.
import test_tabs
import ../reels { first_reel }
import ../seams { Seams }
import ./player { album_of, all_pinned, cut_a, cut_b, open_film, save_earlier, short_26 }

with test_tabs

const notice = "Your changes couldn't be saved on this device."

test "a tab that once failed to save goes on saving, and keeps what another tab has saved" {
  set_time_limit(5m)
  save_earlier([all_pinned(first_reel, Seams.straight(2)), all_pinned(short_26, cut_a)])
  first = open_film(short_26)
  first.tab.set_storage_full(true)
  first.tab.click("Cut it again")
  expect first.tab.is_visible(notice)
  first.tab.set_storage_full(false)
  open_film(first_reel).solve()

  first.finish_with(cut_b)
  expect not first.tab.is_visible(notice)
  first.tab.reload()
  expect first.count() == "Found 2 of 3 pictures" and first.stamp() == "SHORT 26-2"
  expect album_of(first.tab) == [
    "Short no. 26 Finished Found 2 of 3 pictures",
    "Short no. 112 Finished Found 1 of 1 picture",
  ]
}
