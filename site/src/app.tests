import test_tabs { css, open_tab, wait }

test "the window is glazed, and is mostly blue" with test_tabs {
  tab = open_tab("/")
  wait(1s)

  // This is in the Inquisitor's petal.
  color = tab.color_at(css("canvas"), 595.0, 462.0)
  expect color.b > 2 * color.r
}
