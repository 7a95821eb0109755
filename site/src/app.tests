import test_tabs { css, open_tab }
import ./paint/camera { Camera }
import ./rules/point { Point }

with test_tabs

test "the tree stands in a blue pot, with a brown trunk" {
  tab = open_tab("/")
  box = tab.bounding_box(css(".scene"))
  camera = Camera(Figure(young_tree(2), :overhead).bounds, box.width, box.height)
  pot = camera.to_pixel(Point { y: -35.0 })
  glaze = tab.color_at(css(".scene"), pot.x, pot.y)
  expect glaze.b > glaze.r + 30
  trunk = camera.to_pixel(Point { x: -4.0, y: 20.0 })
  bark = tab.color_at(css(".scene"), trunk.x, trunk.y)
  expect bark.r > bark.g > bark.b
}
