// The page as a whole. The other page tests are beside this, in a file for each subject.
import test_tabs { css, open_tab }
import ./driving { color_on, first_garden, garden_slot }
import ./rules/care { Care }
import ./rules/growth { grown }
import ./rules/point { Point }

with test_tabs

test "waiting brings the next season, which is still there after a reload" {
  tab = open_tab("/")
  expect tab.texts(css(".date")) == ["Autumn, year 7"]
  tab.click("Wait for winter")
  expect color_on(tab, ".scene", Point { x: 80.0, y: -8.0 }).b > 170  // Snow covers the moss.
  tab.click("Wait for spring")
  tab.reload()
  expect tab.texts(css(".date")) == ["Spring, year 8"]
}

test "the tree grows with the care that's chosen" {
  tab = open_tab("/")
  tab.click("Left")
  tab.click("Rich")
  expect tab.texts(css(".care [aria-pressed=true]")) == ["Left", "Rich"]
  tab.click("Wait for winter")
  tab.click("Wait for spring")
  care = Care { sun: :left, feed: :rich }
  expect garden_slot(tab).tree == grown(grown(first_garden().tree, care), care)
}

test "clicking and typing at random never breaks the page" {
  set_time_limit(180s)
  tab = open_tab("/")
  tab.set_frame_rate(4)
  tab.run_random_steps(60)
  expect garden_slot(tab).tree.season >= 24
}
