import test_tabs { css, open_tab, role, wait }
import ./driving {
  click_on, color_on, first_garden, futures_on, garden_slot, has_crown, hover_over, open_with,
  press_keys, saved_by, second_branch, spot_on, to_low, to_third,
}
import ./rules/calendar { date_of }
import ./rules/garden { Garden }
import ./rules/layout { radius }
import ./rules/plan { Plan }
import ./rules/samples { forked, tree_of }
import ./rules/tree { Shoot, Tree }

with test_tabs

test "the figures for a cut on a plain stem are those worked out by hand" {
  // Three shoots stand in a line, in the first spring, with a tip on the top one.
  tab = open_with(Garden(tree_of([0, 1])))
  hover_over(tab, 2)
  tab.type("Seasons ahead", "1")
  expect tab.texts(css(".futures header")) == ["In 1 season Summer, year 1"]

  // Left alone, the tip grows on and the lowest bud wakes. Once it's cut, both buds wake.
  expect tab.texts(css(".baseline dd")) == ["2", "0", "1.1 mm"]
  expect tab.texts(css(".planned dd")) == ["2", "0", "1.1 mm"]
  expect tab.texts(css(".summary"))
    == ["This cut takes off 1 shoot, and by summer, year 1, it wakes 1 bud that would have slept."]
  expect tab.texts(css(".change")) == ["95 → 100", "62 → 0"]
  bars = tab.bounding_boxes(css(".light-gauge span")).map(bar => bar.width)
  expect (bars[0] / bars[1]).is_near(0.95, 0.015)
  expect tab.has_text(
    css(".fate"),
    "The one at the cut wakes in summer, year 1, with light 100 and hold 0.",
  )

  tab.type("Seasons ahead", "0")
  expect tab.texts(css(".futures h2")) == ["Today"]
  expect tab.texts(css(".baseline dd"))[0] == "1" and tab.texts(css(".planned dd"))[0] == "0"
  expect tab.has_text(css(".summary"), "by spring, year 1, it wakes no extra buds")
}

test "a bud that's short of waking on the gauges is given the light and hold that wake it later" {
  tab = open_tab("/")
  press_keys(tab, "{to_low} up up up up up")
  expect tab.texts(css(".summary")) == [
    "This cut takes off 10 shoots, and by autumn, year 10, it wakes 2 buds that would have slept.",
  ]
  expect tab.texts(css(".change")) == ["50 → 56", "73 → 18"]
  expect tab.has_text(css(".fate"), "wakes in summer, year 8, with light 56 and hold 14.")
}

test "a bud that other tips still hold back after the cut is said to sleep on" {
  tab = open_tab("/")
  press_keys(tab, to_third)
  expect tab.texts(css(".summary")) == [
    "This cut takes off 28 shoots, and by autumn, year 10, it wakes 8 buds that would have slept.",
  ]
  expect tab.texts(css(".change")) == ["70 → 79", "173 → 92"]
  expect tab.has_text(css(".fate"), "The one at the cut sleeps through all three years.")
  expect futures_on(tab) == ["If you leave it, 99, 1, 51.8 mm", "If you cut it, 83, 0, 51.7 mm"]
}

test "each future's figures are those of the tree that then grows" {
  set_time_limit(120s)
  var garden = first_garden()
  garden.pass_seasons(12)
  tab = open_with(garden)
  click_on(tab, second_branch)
  is_cut = each(false, true)
  promised = tab.texts(css(if is_cut { ".planned dd" } else { ".baseline dd" }))
  tab.click(if is_cut { "Cut it" } else { "Leave it" })
  var tree = garden_slot(tab).tree, fallen = 0
  for _ in 0..12 {
    tab.click(css(".almanac button"))
    next = garden_slot(tab).tree
    fallen += tree.ids().count(id => not next.shoots.has(id))
    tree = next
  }

  tips = tree.ids().count(id => tree.shoot(id).has_tip)
  expect promised == ["{tips}", "{fallen}", "{(2.0 * radius(tree.shoot(0).wood)).to_fixed(1)} mm"]
  expect fallen > 0
}

test "each future is pictured from its own tree" {
  tab = open_tab("/")
  expect tab.count(css(".planned")) == 0
  hover_over(tab, 3)
  wait(1s)

  // Cutting the trunk this low leaves no crown.
  expect has_crown(tab, "If you leave it") and not has_crown(tab, "If you cut it")
}

test "the page says what care its previews assume" {
  tab = open_tab("/")
  lean_trunk = tab.texts(css(".baseline dd"))[2]
  tab.click("Left")
  tab.click("Rich")
  expect tab.is_visible("Previews assume sun from the left, rich feeding and no further work.")
  expect tab.texts(css(".baseline dd"))[2] > lean_trunk
}

test "the light at a cut is that of the chosen sun" {
  // A twig ends one cell up and one to the left of the joint that it grows from.
  var tree = Tree(Shoot { parent: 0, gene: 0, length: 28 })
  twig = tree.attach(Shoot { parent: 0, gene: 1, length: 20, turn: -45, has_tip: true })
  tab = open_with(Garden(tree))
  click_on(tab, twig)
  tab.click("Left")
  expect tab.texts(css(".light-gauge .change")) == ["94 → 100"]
  tab.click("Right")
  expect tab.texts(css(".light-gauge .change")) == ["98 → 100"]
}

test "wherever the slider is, it shows that season, and leaves what's saved alone" {
  tab = open_with(Garden(forked()))
  saved = saved_by(tab)
  click_on(tab, 4)
  for seasons in 0..=12 {
    tab.type("Seasons ahead", "{seasons}")
    expect tab.texts(css(".futures header span")) == [date_of(seasons)]
    expect saved_by(tab) == saved
  }

  expect tab.is_enabled("Cut it") and tab.is_visible("Gallery (0)")
}

test "the slider winds the ghosts back" {
  tab = open_with(Garden(tree_of([0, 1])))
  click_on(tab, 2)
  wait(1s)

  // If it's left, the tip grows on above today's top.
  later = Garden(tree_of([0, 1])).preview(Plan {})[1]
  expect color_on(tab, ".ghosts", spot_on(later, 3)).a > 0
  tab.type("Seasons ahead", "0")
  expect color_on(tab, ".ghosts", spot_on(later, 3)).a == 0
}

test "the futures open side by side, large enough to compare, and follow the slider there" {
  tab = open_tab("/")
  tab.resize(1280, 800)
  press_keys(tab, to_low)
  tab.click("Enlarge")
  [left, right] = tab.bounding_boxes(css("dialog canvas")) else panic("there aren't two pictures")
  expect left.width >= 450.0 and right.width >= 450.0
  expect left.y == right.y and left.x + left.width < right.x
  expect tab.bounding_boxes(css("dialog dl")).all(box => box.y + box.height < 800.0)
  expect tab.texts(css("dialog dd")) == ["99", "1", "51.8 mm", "69", "0", "50.4 mm"]

  tab.type(css("dialog input"), "4")
  expect tab.texts(css("dialog header")) == ["In 1 year Autumn, year 8"]
  enlarged = tab.texts(css("dialog dd"))

  // Escape closes them, and doesn't let go of the branch.
  tab.press("escape")
  expect tab.count(role(:dialog)) == 0 and tab.is_enabled("Cut it")
  expect tab.texts(css(".futures dd")) == enlarged and tab.value("Seasons ahead") == "4"
}
