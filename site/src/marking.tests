// Making marks, and taking them back.
import test_tabs { BrowserTab, TestColor, css, wait }
import ./driving {
  camera_of, click_on, color_on, first_garden, futures_on, garden_slot, hover_over, listed,
  low_branch, lows_end, mark_cut, mark_wire, open_still_tab, open_with, press_keys, second_branch,
  to_low, to_lows_end, to_second,
}
import ./paint/figure { Figure }
import ./paint/tags { tag_center }
import ./rules/garden { Garden }
import ./rules/plan { Plan }
import ./rules/point { Point }
import ./rules/samples { forked }

with test_tabs

test "a mark lets go, is listed and saved, and takes the place of the branch's last" {
  tab = open_still_tab()
  hover_over(tab, low_branch)
  tab.press("m")
  expect tab.is_disabled("Mark it") and tab.count(css(".plan")) == 0
  click_on(tab, low_branch)
  tab.click("Mark it")
  expect listed(tab) == ["Cut 52 shoots"] and tab.is_disabled("Leave it")
  mark_wire(tab, to_second, 30)
  expect tab.is_visible("Your plan: 1 cut and 1 wire")
  mark_wire(tab, to_low, -20)
  tab.reload()
  expect listed(tab) == ["Wire 20° counterclockwise", "Wire 30° clockwise"]
  expect tab.is_visible("Your plan: 2 wires") and tab.is_visible("Gallery (0)")
  expect garden_slot(tab).tree == first_garden().tree
}

test "a wire with no bend can't be marked" {
  tab = open_still_tab()
  press_keys(tab, "w {to_low} m")
  expect tab.is_disabled("Mark it") and tab.is_enabled("Leave it") and listed(tab) == []
}

test "while there are marks, Enter marks, and Leave it and Wait pass nothing up" {
  tab = open_with(Garden(forked()))
  press_keys(tab, "up up right m up up up")
  expect not tab.is_visible("Cut it")
  press_keys(tab, "w .")
  expect not tab.is_visible("Wire it")
  press_keys(tab, "enter enter up . l s up")
  expect garden_slot(tab).tree == forked()
  tab.click("Wait for summer")
  expect garden_slot(tab).plan == Plan.cut(4).marked(3, :wire(5))
  expect tab.is_visible("Gallery (0)") and tab.is_disabled("Leave it")
}

test "a mark is idle until the cut that takes its wood is unmarked, which hangs nothing" {
  tab = open_still_tab()
  for way in [to_lows_end, to_low] { mark_cut(tab, way) }
  expect listed(tab) == ["Cut 52 shoots", "Cut 28 shoots (idle)"]
  expect tab.is_visible("Your plan: 1 cut")
  tab.click("Unmark 1")
  expect listed(tab) == ["Cut 28 shoots"]
  tab.press_in("Unmark 1", "enter")
  expect listed(tab) == [] and tab.is_visible("Cut it") and tab.is_visible("Gallery (0)")
}

// The color of a branch's tag, beside its number.
fn tag_on(tab: BrowserTab, id: Int) -> TestColor {
  pixel = 1.0 / camera_of(tab).scale
  center = tag_center(Figure(garden_slot(tab).tree, :overhead).pieces[id], pixel)
  color_on(tab, ".tags", center + Point { x: 6.5 * pixel })
}

test "each mark has a tag on the tree, red for a cut, gold for a wire and gray if it's idle" {
  tab = open_still_tab()
  for way in [to_lows_end, to_low] { mark_cut(tab, way) }
  mark_wire(tab, to_second, 30)
  expect [low_branch, second_branch, lows_end].map(id => tag_on(tab, id).g) == [0x6a, 0xc5, 0x8a]
  tab.click("Unmark 1")
  expect tag_on(tab, low_branch).a == 0 and tag_on(tab, lows_end).g == 0x6a
}

test "a mark that's found from the list is picked out on the tree, which comes into view" {
  tab = open_still_tab()
  tab.resize(390, 700)
  for way in [to_low, to_second] { mark_cut(tab, way) }
  ends = [low_branch, second_branch].map(id => Figure(first_garden().tree, :overhead).pieces[id].to)
  for (button, lit) in [
    ("Find 1", [true, false]),
    ("Find 2", [false, true]),
    ("Find 2", [false, false]),
  ] {
    if lit[0] { tab.click(button) } else { tab.press_in(button, "enter") }
    wait(100ms)
    expect ends.map(end => color_on(tab, ".tags", end).b > 200) == lit
    expect not lit.has(true) or tab.bounding_box(css(".stage")).y >= 0.0
  }
}

test "marks wait through three years away, and the page says that a bend has shrunk" {
  set_time_limit(120s)
  before = open_still_tab()
  mark_cut(before, to_lows_end)
  mark_wire(before, to_second, 60)
  before.close()
  wait(72h)
  tab = open_still_tab()
  expect tab.is_visible("The wood has thickened, so a marked bend shrank from 60° to 50°.")
  expect tab.is_visible("Autumn, year 10") and tab.has_text(css(".facts"), "· 0 scars")
  expect tab.is_visible("Gallery (0)")
  expect futures_on(tab) == ["Left alone, 121, 11, 54.7 mm", "With the plan, 112, 9, 54.4 mm"]
  expect garden_slot(tab).plan == Plan.cut(lows_end).marked(second_branch, :wire(50))
  expect listed(tab)[1] == "Wire 50° clockwise" and listed(open_still_tab()) == listed(tab)
}

test "a twig that falls loses its mark, and the page says so" {
  set_time_limit(120s)
  tab = open_still_tab()
  press_keys(tab, "n n n n n n n n")
  mark_cut(tab, "{to_low} up right up right up up right")
  [twig] = garden_slot(tab).plan.marks.keys() else panic("there isn't one mark")
  tab.click("Wait for winter")
  expect tab.is_visible("A marked twig has fallen, and its mark went with it.")
  expect not garden_slot(tab).tree.shoots.has(twig) and listed(tab) == []
  expect tab.has_text(css(".facts"), "· 0 scars") and tab.is_visible("Gallery (0)")
}
