// What the page foresees while there are marks.
import test_tabs { BrowserTab, css, wait }
import ./driving {
  color_on, first_garden, futures_on, garden_slot, hover_over, left_alone, low_branch, mark_cut,
  mark_three, mark_wire, open_still_tab, press_keys, second_branch, spot_on, to_low, to_lows_end,
  to_third,
}

with test_tabs

fn summary_on(tab: BrowserTab) -> Text { tab.texts(css(".summary")).join("") }

test "with no branch in hand, the whole plan is compared with the tree left alone" {
  tab = open_still_tab()
  mark_three(tab)
  expect tab.texts(css(".plan h2")) == ["Your plan: 2 cuts and 1 wire · 56 shoots come off"]
  expect summary_on(tab)
    == "The plan takes off 56 shoots, and by autumn, year 10, it wakes 14 buds that would have slept."
  expect futures_on(tab) == [left_alone, "With the plan, 78, 0, 51.3 mm"]
  expect garden_slot(tab).tree == first_garden().tree and tab.is_visible("Gallery (0)")

  // A branch that's chosen with the wire isn't in hand until it's bent.
  press_keys(tab, "w {to_low}")
  expect futures_on(tab) == [left_alone, "With the plan, 78, 0, 51.3 mm"]
}

test "an idle cut makes no difference, until the cut that takes its wood is unmarked" {
  tab = open_still_tab()
  for way in [to_lows_end, to_low] { mark_cut(tab, way) }
  expect tab.texts(css(".plan h2")) == ["Your plan: 1 cut · 52 shoots come off"]
  expect futures_on(tab) == [left_alone, "With the plan, 69, 0, 50.4 mm"]
  tab.click("Unmark 1")
  expect tab.texts(css(".plan h2")) == ["Your plan: 1 cut · 28 shoots come off"]
  expect futures_on(tab) == [left_alone, "With the plan, 83, 0, 51.0 mm"]
}

test "a cut in hand is compared with the plan as marked, and Enter adds it" {
  tab = open_still_tab()
  mark_cut(tab, to_lows_end)
  press_keys(tab, to_third)
  expect futures_on(tab) == ["Plan as marked, 83, 0, 51.0 mm", "Plan with this cut, 74, 0, 51.0 mm"]
  expect summary_on(tab).starts_with("This cut takes off 28 shoots,")
  expect tab.texts(css(".summary strong")) == ["6 buds"]
  tab.press("enter")
  expect garden_slot(tab).tree == first_garden().tree and tab.is_visible("Your plan: 2 cuts")
  expect tab.texts(css(".summary strong")) == ["7 buds"]
  expect futures_on(tab) == [left_alone, "With the plan, 74, 0, 51.0 mm"]
}

test "a bend in hand on a branch that's marked for cutting is previewed in that cut's place" {
  tab = open_still_tab()
  mark_wire(tab, to_lows_end, 40)
  mark_cut(tab, to_low)
  press_keys(tab, "w {to_low} , , , ,")
  expect futures_on(tab)
    == ["Plan as marked, 69, 0, 50.4 mm", "Plan with this wire, 93, 2, 51.8 mm"]
}

test "the page says when what's in hand is already marked, or would be idle" {
  tab = open_still_tab()
  mark_cut(tab, to_low)
  hover_over(tab, low_branch)
  expect summary_on(tab) == "This is already in your plan."
  for keys in [to_lows_end, "w ."] {
    press_keys(tab, keys)
    expect summary_on(tab) == "Your plan already cuts this wood off, so a mark here would be idle."
    expect tab.texts(css(".planned dd")) == ["69", "0", "50.4 mm"]
  }
}

test "the ghosts are of the whole plan, and then of just what the cut in hand would change" {
  tab = open_still_tab()
  mark_cut(tab, to_low)
  spots = [low_branch + 1, second_branch + 1].map(id => spot_on(first_garden().tree, id))
  for shown in [[true, false], [false, true]] {
    wait(1s)
    colors = spots.map(spot => color_on(tab, ".ghosts", spot))
    expect colors.map(it => it.a > 0 and it.r > it.b + 100) == shown
    hover_over(tab, second_branch)
  }
}
