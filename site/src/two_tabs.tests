// A decision in one tab, when another has changed the garden. away.tests has two tabs' time, and
// marking_again.tests has a shape that's open in one of them.
import test_tabs { css, open_tab, wait }
import ./driving {
  click_on, first_garden, garden_slot, listed, low_branch, lows_end, mark_cut, mark_three,
  mark_wire, open_still_tab, plant, press_keys, save_unheard, saved_keepsake, second_branch, titles,
  to_low, to_lows_end, to_second,
}
import ./rules/garden { Garden }
import ./rules/plan { Plan }
import ./rules/samples { forked }
import ./rules/shape_keys { given_up_key }

with test_tabs

test "when two tabs hold shears to one tree, the first cut makes the other let go" {
  (first, second) = (open_tab("/"), open_tab("/"))
  click_on(first, low_branch)
  click_on(second, second_branch)
  first.click("Cut it")
  expect second.is_disabled("Cut it")
  expect garden_slot(second).tree == first_garden().preview(Plan.cut(low_branch))[0]
}

test "a cut isn't made on a tree that changed behind this tab's back" {
  tab = open_tab("/")
  click_on(tab, low_branch)
  var later = first_garden()
  later.pass_seasons(3)
  save_unheard(tab, later)
  tab.click("Cut it")
  expect garden_slot(tab).tree == later.tree
  expect tab.texts(css(".date")) == ["Summer, year 8"]
  expect tab.is_visible("The tree has changed in another tab, so nothing was done.")
  expect tab.is_visible("Gallery (0)")
}

test "nor is it made under care that changed behind this tab's back" {
  tab = open_tab("/")
  click_on(tab, low_branch)
  var moved = first_garden()
  moved.care.sun = :left
  save_unheard(tab, moved)
  tab.click("Cut it")
  expect garden_slot(tab).tree == moved.tree
  expect tab.is_visible("The tree has changed in another tab, so nothing was done.")
}

test "changing the care lets go of a branch that another tab has cut off unheard" {
  tab = open_tab("/")
  click_on(tab, lows_end)
  var pruned = first_garden()
  pruned.carry_out(Plan.cut(low_branch))
  save_unheard(tab, pruned)
  tab.click("Rich")
  expect tab.is_disabled("Cut it") and tab.has_text(css(".facts"), "1 scar")
}

test "marks are shared between tabs and kept through care, and a new tree has none" {
  set_time_limit(120s)
  (first, second) = (open_still_tab(), open_still_tab())
  mark_cut(first, to_lows_end)
  mark_wire(second, to_second, 60)
  first.click("Rich")
  expect [first, second].all(tab => listed(tab) == ["Cut 28 shoots", "Wire 60° clockwise"])
  plant(second, :pine)
  expect listed(first) == [] and listed(second) == []
}

test "Enter doesn't cut a branch that was chosen for marking, once another tab has unmarked all" {
  set_time_limit(120s)
  (first, second) = (open_still_tab(), open_still_tab())
  mark_cut(first, to_low)
  press_keys(first, to_second)
  second.click("Unmark 1")
  first.press("enter")
  expect garden_slot(first).tree == first_garden().tree
}

test "a mark joins one that another tab made unheard, but a cut isn't made past it" {
  tab = open_still_tab()
  click_on(tab, second_branch)
  var marked = first_garden()
  marked.mark(low_branch, :cut)
  save_unheard(tab, marked)
  (button, count) = each(("Mark it", 2), ("Cut it", 1))
  tab.click(button)
  expect listed(tab).size == count and garden_slot(tab).tree == marked.tree
}

test "no mark is made on a tree that another tab planted unheard" {
  tab = open_still_tab()
  click_on(tab, 3)
  save_unheard(tab, Garden(forked()))
  tab.click("Mark it")
  expect listed(tab) == [] and tab.has_text(css(".toasts"), "so nothing was done")
}

test "no mark is taken off a tree that another tab has aged unheard" {
  tab = open_still_tab()
  mark_three(tab)
  var later = garden_slot(tab)
  later.pass_seasons(1)
  save_unheard(tab, later)
  tab.click("Unmark 1")
  expect tab.is_visible("The tree has changed in another tab, so nothing was done.")
  expect tab.texts(css(".date")) == ["Winter, year 7"] and listed(tab).size == 3
}

test "a plan isn't decided if another tab has changed the tree, care or marks unheard" {
  set_time_limit(180s)
  tab = open_still_tab()
  mark_cut(tab, to_low)
  var changed = garden_slot(tab)
  what = each("tree", "care", "marks")
  for button in ["Carry out the plan", "Pass it up"] {
    match what {
      "tree" => changed.pass_seasons(1)
      "care" => changed.care.sun = if changed.care.sun == :left { :right } else { :left }
      else => changed.mark(second_branch + changed.plan.marks.size, :cut)
    }

    save_unheard(tab, changed)
    tab.click(button)
    expect garden_slot(tab).without_time() == changed.without_time() and titles(tab) == []
    subject = if what == "marks" { "marks have" } else { "tree has" }
    expect tab.has_text(
      css(".toasts"),
      "The {subject} changed in another tab, so nothing was done.",
    )
    wait(10s)
  }
}

test "when two tabs show one plan, it's carried out once" {
  set_time_limit(120s)
  (first, second) = (open_still_tab(), open_still_tab())
  mark_cut(first, to_low)
  mark_cut(second, to_second)
  first.click("Carry out the plan")
  expect not second.is_visible("Carry out the plan") and second.has_text(css(".facts"), "· 2 scars")
}

test "a tree that another tab has changed unheard is hung as it now is" {
  tab = open_tab("/")
  var later = first_garden()
  later.carry_out(Plan.cut(low_branch))
  for target in ["New tree", "Black pine"] { tab.click(target) }
  save_unheard(tab, later)
  tab.click("Plant it")
  expect garden_slot(tab).tree.species == :pine
  expect saved_keepsake(tab, given_up_key(later))?.tree == later.tree
}
