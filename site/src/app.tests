import test_tabs { css, open_tab }

test "the plum wall is straight ahead at the start" with test_tabs {
  color = open_tab("/").color_at(css("#view"), 380.0, 175.0)
  expect color.b > color.r > color.g
}
