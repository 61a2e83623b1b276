import test_tabs { css, open_tab }

test "the frames have sky above and grass below" with test_tabs {
  tab = open_tab("/")
  sky = tab.color_at(css("canvas"), 320.0, 4.0)
  grass = tab.color_at(css("canvas"), 320.0, 515.0)
  expect sky.b > sky.r and grass.g > grass.b
}
