import test_tabs { css, open_tab, wait }

test "the racks are drawn where the rules have them" with test_tabs {
  tab = open_tab("/")
  wait(100ms)
  scale = tab.bounding_box(css("#fridge")).width / 940.0
  expect tab.color_at(css("#fridge"), 260.0 * scale, 779.0 * scale).r > 230
  expect tab.color_at(css("#fridge"), 280.0 * scale, 779.0 * scale).r < 60
}
