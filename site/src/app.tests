import test_tabs { css, open_tab }

test "the plum wall is straight ahead at the start" with test_tabs {
  color = open_tab("/").color_at(css("#view"), 380.0, 175.0)
  expect color.b > color.r > color.g
}

test "a red coat shows down each of the three tunnels" with test_tabs {
  tab = open_tab("/")
  for (x, y) in [(82.0, 410.0), (470.0, 378.0), (858.0, 410.0)] {
    color = tab.color_at(css("#view"), x, y)
    expect color.r > 200 and color.g < 110
  }
}

test "the orange tree stands on the left, as it does in the level" with test_tabs {
  color = open_tab("/").color_at(css("#view"), 296.0, 515.0)
  expect (color.r, color.g, color.b) == (0xc4, 0x64, 0x3f)
}
