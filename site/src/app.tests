import test_tabs { css, open_tab, role, wait }

with test_tabs

test "the dress changes color as the model warms up" {
  tab = open_tab("/")
  salon = role(:img, "The salon")
  box = tab.bounding_box(salon)
  (x, y) = (box.width * 0.44, box.height * 0.6)
  hanging = tab.color_at(salon, x, y)
  wait(3s)
  expect tab.color_at(salon, x, y) != hanging
}
