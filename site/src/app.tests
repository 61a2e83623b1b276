import test_tabs { BrowserTab, TestColor, css, open_tab, role, wait }
import ./page/player { start_aligning, start_cutting }

with test_tabs

fn colors_across(tab: BrowserTab) -> List<TestColor> {
  List.filled_by(8, i => tab.color_at(css("#picture"), 200.0 + 50.0 * F64(i), 280.0))
}

test "the film plays until it's paused" {
  set_time_limit(120s)
  tab = open_tab("/")
  tab.set_frame_rate(5)
  wait(200ms)
  start = colors_across(tab)
  wait(1s)
  tab.click("Pause")
  paused = colors_across(tab)
  wait(1s)
  expect paused != start and colors_across(tab) == paused
  tab.click("Play")
  wait(1s)
  expect colors_across(tab) != paused
}

test "the help opens and closes, and its keys don't reach the game" {
  set_time_limit(120s)
  player = start_cutting()
  player.tab.click("How to play")
  expect player.tab.has_text(role(:dialog), "exactly once")
  player.tab.press("h")
  player.tab.press("h")
  player.tab.click("Got it")
  expect player.tab.count(role(:dialog)) == 0 and player.tab.is_enabled("Hint")
}

test "muting lasts until the next visit" {
  set_time_limit(120s)
  player = start_cutting()
  expect player.tab.attribute("Mute", "aria-pressed") == "false"
  player.tab.click("Mute")
  player.tab.reload()
  expect player.tab.attribute("Mute", "aria-pressed") == "true"
}

test "a restless player can't break the page" {
  set_time_limit(5m)
  start_aligning().tab.run_random_steps(30)
  start_cutting().tab.run_random_steps(30)
}
