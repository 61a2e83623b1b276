import test_tabs { BrowserTab, TestColor, css, open_tab, wait }

with test_tabs

fn colors_across(tab: BrowserTab) -> List<TestColor> {
  List.filled_by(8, i => tab.color_at(css("#picture"), 200.0 + 50.0 * F64(i), 280.0))
}

test "the film plays until it's paused" {
  tab = open_tab("/")
  tab.set_frame_rate(5)
  wait(200ms)
  start = colors_across(tab)
  wait(1s)
  tab.click("Pause")
  paused = colors_across(tab)
  wait(1s)
  expect paused != start and colors_across(tab) == paused
  tab.click("Play")
  wait(1s)
  expect colors_across(tab) != paused
}
