// What the next visit finds, and which film it opens.
import test_tabs { open_tab }
import ../film { make_film }
import ../reels { first_reel }
import ../seams { Seams }
import ./player { Player, album_of, open_with, start_cutting }
import ./samples { all_pinned, cut_a, old_short_3, own_cut, save_of, short_26 }

with test_tabs

test "the next visit goes on from the last pull that was let go" {
  set_time_limit(120s)
  player = start_cutting()
  player.pull(0, 4, 60)
  player.point_at(player.knot_point(1, 4))
  player.tab.pointer_down()
  player.point_at(player.knot_point(1, 4).moved(50.0, 0.0))
  expect player.knot(1, 4) == 190
  again = Player { ..player, tab: open_tab("/") }
  expect (again.knot(0, 4), again.knot(1, 4)) == (60, 140)
}

test "a save from the first version still opens its finished picture" {
  set_time_limit(120s)
  tab = open_with(old_short_3)
  expect tab.address() == "/?film=short-3" and tab.is_visible("Everyone, just once.")
}

test "the next visit opens the film that was last opened or played, in any tab" {
  set_time_limit(3m)
  player = start_cutting()
  open_tab("/?film=long-7").close()
  expect open_tab("/").address() == "/?film=long-7"
  player.pull(0, 4, 60)
  expect open_tab("/").address() == "/?film=short-112"
}

test "opening films puts them in order, and leaves the save as it was" {
  set_time_limit(3m)
  save = save_of([
    all_pinned(first_reel, make_film(first_reel).solution),
    all_pinned(short_26, cut_a),
    all_pinned(own_cut(:short).0, Seams.straight(2)),
  ])

  tab = open_with(save, address: "/?film=short-3")
  for code in ["short-26", "long-5", "short-112", "medium-9"] { tab.visit("/?film={code}") }
  tab.visit("/")
  expect tab.address() == "/?film=medium-9"
  expect album_of(tab) == [
    "Short no. 112 Finished Found 1 of 1 picture",
    "Short no. 26 Finished Found 1 of 3 pictures",
    "Short no. 3 Cutting Found 0 of 2 pictures",
  ]

  expect tab.stored(:local, "shelf") == save
}
