// What the next visit finds, and which film it opens.
import test_tabs { open_tab }
import ./player { Player, open_with, start_cutting }
import ./samples { old_short_3 }

with test_tabs

test "the next visit goes on from the last pull that was let go" {
  set_time_limit(120s)
  player = start_cutting()
  player.pull(0, 4, 60)
  player.point_at(player.knot_point(1, 4))
  player.tab.pointer_down()
  player.point_at(player.knot_point(1, 4).moved(50.0, 0.0))
  expect player.knot(1, 4) == 190
  again = Player { ..player, tab: open_tab("/") }
  expect (again.knot(0, 4), again.knot(1, 4)) == (60, 140)
}

test "a save from the first version still opens its finished picture" {
  set_time_limit(120s)
  tab = open_with(old_short_3)
  expect tab.address() == "/?film=short-3" and tab.is_visible("Everyone, just once.")
}

test "the next visit opens the film that was last opened or played, in any tab" {
  set_time_limit(3m)
  player = start_cutting()
  open_tab("/?film=long-7").close()
  expect open_tab("/").address() == "/?film=long-7"
  player.pull(0, 4, 60)
  expect open_tab("/").address() == "/?film=short-112"
}
