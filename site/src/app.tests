import test_tabs { css, open_tab }
import ./driving { color_on, first_garden, saved_garden }
import ./rules/care { Care }
import ./rules/growth { grown }
import ./rules/point { Point }

with test_tabs

test "the tree stands in a blue pot, with a brown trunk" {
  tab = open_tab("/")
  glaze = color_on(tab, ".scene", Point { y: -35.0 })
  expect glaze.b > glaze.r + 30
  bark = color_on(tab, ".scene", Point { x: -4.0, y: 20.0 })
  expect bark.r > bark.g > bark.b
}

test "waiting brings the next season, which is still there after a reload" {
  tab = open_tab("/")
  expect tab.texts(css(".date")) == ["Autumn, year 7"]
  tab.click("Wait for winter")
  expect color_on(tab, ".scene", Point { x: 80.0, y: -8.0 }).b > 170  // Snow covers the moss.
  tab.click("Wait for spring")
  tab.reload()
  expect tab.texts(css(".date")) == ["Spring, year 8"]
}

test "the tree grows with the care that's chosen" {
  tab = open_tab("/")
  tab.click("Left")
  tab.click("Rich")
  expect tab.texts(css(".care [aria-pressed=true]")) == ["Left", "Rich"]
  tab.click("Wait for winter")
  tab.click("Wait for spring")
  care = Care { sun: :left, feed: :rich }
  expect saved_garden(tab).tree == grown(grown(first_garden().tree, care), care)
}

test "a save that can't be read gives a fresh tree" {
  tab = open_tab("/")
  tab.store(:local, "garden", `{"tree":{"shoots":{},"next_id":0}}`)
  tab.reload()
  expect tab.texts(css(".date")) == ["Autumn, year 7"]
}
