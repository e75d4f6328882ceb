import test_tabs { css, open_tab }

test "the first crepe has chocolate on the left and cream at the bottom right" with test_tabs {
  tab = open_tab("/")
  box = tab.bounding_box(css("#table"))
  (x, y, millimeter) = (box.width / 2.0, box.height / 2.0, box.height / 360.0)
  expect tab.color_at(css("#table"), x - 66.0 * millimeter, y).r < 130
  expect tab.color_at(css("#table"), x + 50.0 * millimeter, y + 54.0 * millimeter).b > 210
}
