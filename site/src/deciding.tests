// Carrying out a plan, and passing it up.
import test_tabs { BrowserTab, css, open_tab, wait }
import ./driving {
  color_on, first_garden, futures_on, garden_slot, hide_for, hover_over, listed, low_branch,
  mark_cut, mark_three, mark_wire, open_still_tab, press_keys, second_branch, spot_on, three_marks,
  titles, to_low, to_lows_end, to_second, to_third,
}
import ./rules/plan { Plan }

with test_tabs

test "a plan that's carried out leaves its scars, hangs the tree left alone, and grows as previewed" {
  set_time_limit(120s)
  tab = open_still_tab()
  mark_three(tab)
  tab.click("Carry out the plan")
  expect tab.has_text(css(".facts"), "· 2 scars") and listed(tab) == []
  expect titles(tab) == ["Had you not carried out a plan of 2 cuts and 1 wire"]
  for _ in 0..12 { tab.click(css(".almanac button")) }
  expect garden_slot(tab).tree == first_garden().preview(three_marks)[12]
  tab.type("Seasons ahead", "0")
  expect futures_on(tab)[0] == "If you leave it, 78, 0, 51.3 mm"
}

test "a plan grows as previewed under other care, through absences, a wait and a long stay" {
  set_time_limit(120s)
  tab = open_still_tab()
  for care in ["Right", "Rich"] { tab.click(care) }
  mark_three(tab)
  tab.type("Seasons ahead", "5")
  expect futures_on(tab) == ["Left alone, 64, 0, 50.0 mm", "With the plan, 60, 0, 49.9 mm"]
  tab.click("Carry out the plan")
  hide_for(tab, 16h)
  press_keys(tab, "n")
  wait(20h)
  hide_for(tab, 8h)
  expect tab.texts(css(".date")) == ["Winter, year 8"] and tab.has_text(css(".facts"), "· 2 scars")
  tab.type("Seasons ahead", "0")
  expect futures_on(tab)[0] == "If you leave it, 60, 0, 49.9 mm"
}

test "a plan that's passed up hangs once in any order, and comes down if it's carried out after all" {
  set_time_limit(240s)
  tab = open_still_tab()
  for order in [[0, 1, 2], [2, 1, 0]] {
    mark_three(tab, order: order)
    tab.click("Pass it up")
    expect garden_slot(tab).tree == first_garden().tree and listed(tab) == []
    expect titles(tab) == ["Had you carried out a plan of 2 cuts and 1 wire"]
  }

  tab.click("Rich")
  mark_three(tab)
  tab.click("Pass it up")
  expect titles(tab).size == 2

  // An idle mark doesn't make it other work.
  mark_three(tab, order: [1, 2, 0])
  mark_cut(tab, "{to_third} up")
  tab.click("Carry out the plan")
  expect garden_slot(tab).tree == first_garden().preview(three_marks)[0]
  expect titles(tab) == ["Had you not carried out a plan of 2 cuts and 1 wire"]
}

test "a plan of one is the same as that cut, and an idle cut leaves no scar" {
  set_time_limit(120s)
  tab = open_still_tab()
  press_keys(tab, "{to_low} l")
  for (button, title) in [
    ("Pass it up", "Had you cut it"),
    ("Carry out the plan", "Had you not cut it"),
  ] {
    for way in [to_lows_end, to_low] { mark_cut(tab, way) }
    tab.click(button)
    expect titles(tab) == [title]
  }

  expect tab.has_text(css(".facts"), "· 1 scar")
}

fn wired_shoots(tab: BrowserTab) -> List<Int> {
  tree = garden_slot(tab).tree
  tree.ids().filter(id => tree.shoot(id).wire is not none)
}

test "an inner wire stops short of an outer one, whichever was marked first" {
  set_time_limit(120s)
  tab = open_still_tab()
  wires = [(to_low, -20), (to_lows_end, 40)]
  for i in each([0, 1], [1, 0]) { mark_wire(tab, wires[i].0, wires[i].1) }
  expect tab.texts(css(".planned dd")) == ["93", "2", "51.8 mm"]
  tab.click("Carry out the plan")
  (was, now) = (first_garden().tree, garden_slot(tab).tree)
  expect wired_shoots(tab).map(id => now.shoot(id).turn - was.shoot(id).turn)
    == [-10, -10, 10, 10, 10, 10]
}

test "a wire follows the side branch that a cut leaves" {
  tab = open_still_tab()
  mark_wire(tab, to_low, -20)
  mark_cut(tab, "{to_low} up")
  expect tab.texts(css(".planned dd")) == ["82", "0", "51.1 mm"]
  tab.click("Carry out the plan")
  expect wired_shoots(tab).size == 4 and not garden_slot(tab).tree.shoots.has(low_branch + 1)
}

test "a plan can't be decided while a branch is chosen, and what's only pointed at isn't part of it" {
  tab = open_still_tab()
  expect not tab.is_visible("Carry out the plan") and not tab.is_visible("Pass it up")
  mark_cut(tab, to_low)
  for keys in [to_third, "w"] {
    press_keys(tab, keys)
    expect tab.is_disabled("Carry out the plan") and tab.is_disabled("Pass it up")
  }

  press_keys(tab, "escape s")
  hover_over(tab, second_branch)
  tab.press_in("Carry out the plan", "enter")
  expect garden_slot(tab).tree == first_garden().preview(Plan.cut(low_branch))[0]
}

// The second press is wherever the first was, whatever has moved there since.
fn press_twice(tab: BrowserTab, target: Str) {
  tab.hover(target)
  for _ in 0..2 {
    tab.pointer_down()
    tab.pointer_up()
  }
}

test "a double click doesn't carry out a plan that it marked, or change the care after one" {
  set_time_limit(120s)
  tab = open_still_tab()
  tab.resize(each(1280, 390), 800)
  for way in [to_low, to_second] {
    press_keys(tab, way)
    press_twice(tab, "Mark it")
  }

  expect listed(tab).size == 2 and garden_slot(tab).tree == first_garden().tree
  press_twice(tab, each("Carry out the plan", "Pass it up"))
  expect titles(tab).size == 1 and garden_slot(tab).care == first_garden().care
}

test "every branch that a plan cuts is seen to fall" {
  tab = open_tab("/")
  for way in [to_low, to_second] { mark_cut(tab, way) }
  tab.click("Carry out the plan")
  wait(50ms)
  for id in [low_branch + 1, second_branch + 1] {
    expect color_on(tab, ".cutting", spot_on(first_garden().tree, id)).a > 0
  }
}
