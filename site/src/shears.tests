import test_tabs { css, open_tab, wait }
import ./driving {
  click_on, color_on, first_garden, garden_slot, hover_over, low_branch, open_still_tab, open_with,
  point_to, press_keys, second_branch, spot_on, to_low, to_third,
}
import ./rules/garden { Garden }
import ./rules/layout { Layout }
import ./rules/plan { Plan }
import ./rules/point { Point }
import ./rules/samples { forked }

with test_tabs

test "holding the shears to branches, and leaving them, never changes the tree" {
  tab = open_tab("/")
  tab.click("Wait for winter")
  before = tab.stored(:local, "garden")
  for id in [1, 7, low_branch, second_branch] { hover_over(tab, id) }
  click_on(tab, low_branch)
  wait(1s)
  tab.click("Leave it")
  expect tab.stored(:local, "garden") == before
  expect tab.is_disabled("Cut it")
}

test "the branch that would go is amber, and a bud that only the cut wakes is lit" {
  tab = open_tab("/")
  garden = first_garden()
  doomed = spot_on(garden.tree, second_branch + 1)
  expect color_on(tab, ".ghosts", doomed).a == 0
  hover_over(tab, second_branch)
  wait(1s)
  amber = color_on(tab, ".ghosts", doomed)
  expect amber.a > 0 and amber.r > amber.b + 100
  expect color_on(tab, ".ghosts", spot_on(garden.tree, low_branch)).a == 0

  hover_over(tab, low_branch + 1)
  wait(1s)
  bud = color_on(tab, ".ghosts", Layout(garden.tree).pose(low_branch).to + Point { y: 2.0 })
  expect bud.a == 255 and bud.g > 230

  point_to(tab, Point { x: 250.0, y: 20.0 })
  wait(1s)
  expect color_on(tab, ".ghosts", doomed).a == 0
}

test "a cut takes the branch that was clicked, though the pointer has crossed others since" {
  tab = open_tab("/")
  hover_over(tab, low_branch)
  expect tab.is_disabled("Cut it")
  click_on(tab, low_branch)
  hover_over(tab, second_branch)
  tab.double_click("Cut it")
  tree = garden_slot(tab).tree
  expect tree == first_garden().preview(Plan.cut(low_branch))[0]
  expect not tree.shoots.has(low_branch + 3) and tree.shoots.has(second_branch)
}

test "three years after a cut, the tree is the one that was previewed" {
  set_time_limit(120s)
  tab = open_tab("/")
  tab.click("Right")
  preview = garden_slot(tab).preview(Plan.cut(second_branch))
  click_on(tab, second_branch)
  tab.click("Cut it")
  for _ in 0..12 { tab.click(css(".almanac button")) }
  expect garden_slot(tab).tree == preview[12]
}

test "a click on the wall lets the branch go" {
  tab = open_tab("/")
  click_on(tab, low_branch)
  expect tab.is_enabled("Cut it")
  point_to(tab, Point { x: 250.0, y: 20.0 })
  tab.pointer_down()
  tab.pointer_up()
  expect tab.is_disabled("Cut it")
}

test "a right click chooses nothing, and the hint says what can be done with the chosen branch" {
  tab = open_still_tab()
  press_keys(tab, to_low)
  hover_over(tab, second_branch)
  tab.right_click(css(".stage"))
  expect tab.has_text(css(".summary"), "takes off 52 shoots,")
  expect tab.texts(css(".hint")) == ["Compare the futures, then cut, mark or leave it."]
  press_keys(tab, "escape {to_third} m {to_low} w")
  expect tab.texts(css(".hint")) == ["Adjust the bend, then mark it or leave it."]
}

test "sliding off the Cut button, and letting go over the trunk, leaves the shears where they were" {
  tab = open_tab("/")
  click_on(tab, low_branch)
  tab.hover("Cut it")
  tab.pointer_down()
  hover_over(tab, 3)
  tab.pointer_up()
  tab.click("Cut it")
  expect garden_slot(tab).tree.ids() == first_garden().preview(Plan.cut(low_branch))[0].ids()
}

test "only a press that begins on the stage, with the shears, can move them or let the branch go" {
  set_time_limit(120s)
  tab = open_with(Garden(forked()), screen: :still)
  end = each(spot_on(forked(), 1), Point { x: 250.0, y: 20.0 })
  click_on(tab, 4)
  for start in ["Cut it", "Leave it", "Wait for summer", "Further out", "Rich", css("h1"), "Wire"] {
    if start == "Wire" {
      tab.click(start)
      hover_over(tab, 4)
    } else {
      tab.hover(start)
    }

    tab.pointer_down()
    point_to(tab, end)
    tab.press("s")
    tab.pointer_up()
    expect tab.is_enabled("Cut it") and tab.has_text(css(".summary"), "takes off 2 shoots")
  }
}

test "a branch that's cut off falls and is gone, and doesn't fall at all if motion is unwelcome" {
  tab = open_tab("/")
  is_still = each(false, true)
  tab.set_reduced_motion(is_still)
  click_on(tab, low_branch)
  tab.click("Cut it")
  wait(50ms)
  spot = spot_on(first_garden().tree, low_branch + 1)
  expect (color_on(tab, ".cutting", spot).a == 0) == is_still
  wait(1s)
  expect color_on(tab, ".cutting", spot).a == 0
}
