// The page as a whole. The other page tests are beside this, in a file for each subject.
import test_tabs { css, open_tab }
import ./driving {
  color_on, first_garden, futures_on, garden_slot, open_still_tab, titles, to_third,
}
import ./rules/care { Care }
import ./rules/growth { grown }
import ./rules/point { Point }

with test_tabs

test "the first cut in README.md goes as it says" {
  set_time_limit(120s)
  tab = open_still_tab()
  expect tab.texts(css(".date")) == ["Autumn, year 7"]
  tab.press("tab")
  for key in to_third.words() { tab.press(key) }
  expect tab.texts(css(".summary")) == [
    "This cut takes off 28 shoots, and by autumn, year 10, it wakes 8 buds that would have slept.",
  ]
  expect futures_on(tab) == ["If you leave it, 99, 1, 51.8 mm", "If you cut it, 83, 0, 51.7 mm"]
  tab.press("enter")
  expect tab.has_text(css(".facts"), "· 1 scar") and titles(tab) == ["Had you not cut it"]
  for _ in 0..12 { tab.press("n") }
  tab.type("Seasons ahead", "0")
  expect tab.texts(css(".date")) == ["Autumn, year 10"]
  expect futures_on(tab)[0] == "If you leave it, 83, 0, 51.7 mm"
}

test "waiting brings the next season, which is still there after a reload" {
  tab = open_tab("/")
  expect tab.texts(css(".date")) == ["Autumn, year 7"]
  tab.click("Wait for winter")
  expect color_on(tab, ".scene", Point { x: 80.0, y: -8.0 }).b > 170  // Snow covers the moss.
  tab.click("Wait for spring")
  tab.reload()
  expect tab.texts(css(".date")) == ["Spring, year 8"]
}

test "the tree grows with the care that's chosen" {
  tab = open_tab("/")
  tab.click("Left")
  tab.click("Rich")
  expect tab.texts(css(".care [aria-pressed=true]")) == ["Left", "Rich"]
  tab.click("Wait for winter")
  tab.click("Wait for spring")
  care = Care { sun: :left, feed: :rich }
  expect garden_slot(tab).tree == grown(grown(first_garden().tree, care), care)
}

test "clicking and typing at random never breaks the page" {
  set_time_limit(180s)
  tab = open_tab("/")
  tab.set_frame_rate(4)
  tab.run_random_steps(60)
  expect garden_slot(tab).tree.season >= 24
}
