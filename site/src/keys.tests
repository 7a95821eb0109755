import test_tabs { css, open_tab, role }
import ./commands { anywhere, on_the_tree }
import ./driving { click_on, garden_slot, hold_key, low_branch, open_with }
import ./rules/garden { Garden }
import ./rules/samples { forked }

with test_tabs

test "a branch can be found, cut and waited on with the keys alone" {
  tab = open_with(Garden(forked()))
  tab.press("tab")
  for key in ["enter", "up", "up", "right"] { tab.press(key) }
  expect tab.has_text(css(".summary"), "takes off 2 shoots")
  for key in ["enter", "enter"] { tab.press(key) }
  expect garden_slot(tab).tree.ids() == [0, 1, 2, 3]
  tab.press("n")
  expect tab.texts(css(".date")) == ["Summer, year 1"]
}

test "a branch can be wired with the keys, and Escape passes nothing up" {
  tab = open_with(Garden(forked()))
  for key in ["tab", "up", "escape"] { tab.press(key) }
  expect tab.is_disabled("Cut it") and tab.is_visible("Gallery (0)")
  for key in ["w", ".", "up", "up", "up", ",", ",", ",", ".", "enter"] { tab.press(key) }
  expect garden_slot(tab).tree.shoot(3).turn == -10
}

test "no other key changes the tree, and L passes up the cut" {
  tab = open_with(Garden(forked()))
  for key in ["tab", "up", "up", "right", "left", "down", "w", ".", ",", "s", "escape", "up", "l"] {
    tab.press(key)
    expect garden_slot(tab).tree == forked()
  }

  expect tab.texts(css(".frame b")) == ["Had you cut it"] and tab.is_disabled("Cut it")
}

test "Enter on a button, and the arrows on the slider, leave the tree alone" {
  tab = open_with(Garden(forked()))
  click_on(tab, 5)
  tab.press_in("Seasons ahead", "left")
  tab.press_in("Rich", "enter")
  expect tab.texts(css(".futures h2")) == ["In 2 years and 3 seasons"]
  expect tab.has_text(css(".summary"), "takes off 1 shoot,") and garden_slot(tab).tree == forked()
}

test "the buttons under the tree move the shears along the branch" {
  tab = open_with(Garden(forked()))
  click_on(tab, 5)
  tab.click("Toward the trunk")
  tab.click("Toward the trunk")
  expect tab.has_text(css(".summary"), "takes off 5 shoots")
  tab.click("Further out")
  expect tab.has_text(css(".summary"), "takes off 2 shoots")
}

test "the keys are listed, and do nothing behind the list" {
  tab = open_tab("/")
  tab.click("Keys")
  expect tab.has_text(role(:dialog), "Wait for the next season")
  tab.press("n")
  tab.click("Close")
  expect tab.texts(css(".date")) == ["Autumn, year 7"]
}

test "holding N brings one season, and quick presses each bring another" {
  tab = open_tab("/")
  hold_key(tab, "n", 30)
  expect tab.texts(css(".date")) == ["Winter, year 7"]
  for _ in 0..2 { tab.press("n") }
  expect tab.texts(css(".date")) == ["Summer, year 8"]
}

test "whichever key is held, on the tree or the Wait button, it ages the tree as one press does" {
  set_time_limit(120s)
  (target, keys_that_wait) = each((".stage", "n"), (".almanac button", "n enter space"))
  tab = open_with(Garden(forked()))
  for key in (on_the_tree + anywhere).map(it => it.keys) + ["space"] {
    before = garden_slot(tab).tree.season
    tab.focus(css(target))
    hold_key(tab, key, 3)
    expect garden_slot(tab).tree.season
      == before + if keys_that_wait.words().list().has(key) { 1 } else { 0 }
  }
}

test "the keys that climb and bend repeat while they're held" {
  tab = open_tab("/")
  tab.click("Wire")
  click_on(tab, low_branch)
  hold_key(tab, ".", 3)
  expect tab.value("Bend") == "20"

  climber = open_with(Garden(forked()))
  climber.focus(css(".stage"))
  hold_key(climber, "up", 2)
  expect climber.has_text(css(".summary"), "takes off 1 shoot,")
}
