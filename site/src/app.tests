import test_tabs { css, open_tab }

with test_tabs

test "the first screen shows the drum's red paint and its cream band, with nothing round it" {
  tab = open_tab("/")
  size = tab.bounding_box(css(".stage canvas"))
  paint = tab.color_at(css(".stage canvas"), 0.6 * size.width, 0.27 * size.height)
  band = tab.color_at(css(".stage canvas"), 0.76 * size.width, 0.48 * size.height)
  expect paint.a == 255 and paint.r > 2 * paint.b
  expect band.a == 255 and band.g > 100
  expect tab.color_at(css(".stage canvas"), 20.0, 20.0).a == 0
}
