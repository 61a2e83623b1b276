// Follows the example in README.md, step by step.
import test_tabs { css }
import ../reels { Reel }
import ./player { start_aligning }

with test_tabs

test "the README's example leads to a saved picture" {
  set_time_limit(5m)
  player = start_aligning(reel: Reel { length: :short, number: 3 })
  tab = player.tab
  for (frame, arrow, presses) in [("Frame A", "left", 19), ("Frame C", "right", 21)] {
    tab.click(frame)
    for _ in 0..6 { tab.press("e") }
    for _ in 0..presses { tab.press(arrow) }
  }

  tab.click(css("#knot-1-3"))
  for (arrow, presses) in [("right", 3), ("right", 4), ("left", 5), ("left", 2), ("left", 3)] {
    for _ in 0..presses { tab.press("shift+{arrow}") }
    tab.press("down")
  }

  expect player.stamp() == "SHORT 3-1" and player.count() == "Found 1 of 2 pictures"
  expect player.save_picture().name == "picnic-short-3-1.png"
}
