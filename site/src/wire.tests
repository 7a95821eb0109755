import random
import test_tabs { BrowserTab, TestColor, css, open_tab, wait }
import ./driving {
  click_on, color_on, first_garden, futures_on, garden_slot, hover_over, low_branch, open_still_tab,
  open_with, pixel_of, point_to, press_keys, second_branch, to_second,
}
import ./paint/figure { Figure }
import ./paint/tools { knob_of }
import ./rules/garden { Garden }
import ./rules/layout { Layout }
import ./rules/plan { Plan }
import ./rules/point { Point }
import ./rules/samples { tree_of }
import ./rules/tree { Shoot }

with test_tabs

// A plain stem, whose top shoot runs straight up from 60 mm to 90.
fn open_stem() -> BrowserTab {
  tab = open_with(Garden(tree_of([0, 1])))
  tab.click("Wire")
  tab
}

test "a branch that's dragged turns toward the pointer, but only once it's wired" {
  tab = open_stem()
  hover_over(tab, 2)
  tab.pointer_down()
  point_to(tab, Point { x: -50.0, y: 110.0 })
  tab.pointer_up()
  point_to(tab, Point { x: 80.0, y: 110.0 })
  expect tab.has_text(css(".summary"), "turns it 45° counterclockwise")
  expect tab.is_visible("If you wire it") and garden_slot(tab).tree == tree_of([0, 1])
  tab.click("Wire it")
  expect garden_slot(tab).tree.shoot(2).turn == -45
}

test "the knob of the handle keeps its bend when it's pressed, and can be dragged round to another" {
  tab = open_still_tab()
  press_keys(tab, "w {to_second} . . . . . .")
  piece = Figure(first_garden().tree, :overhead).pieces[second_branch]
  point_to(tab, knob_of(piece, 30))
  tab.pointer_down()
  expect tab.value("Bend") == "30"
  point_to(tab, knob_of(piece, -20))
  tab.pointer_up()
  expect tab.value("Bend") == "-20" and futures_on(tab)[1] == "If you wire it, 95, 0, 51.6 mm"
  expect garden_slot(tab).tree == first_garden().tree and tab.is_visible("Gallery (0)")
}

test "a click alone doesn't bend a branch, and the slider stops at the wood's limit" {
  tab = open_tab("/")
  tab.click("Wire")
  click_on(tab, 1)
  expect tab.is_disabled("Wire it")
  expect tab.is_visible("Wood this thick bends up to 10° either way.")
  expect tab.attribute("Bend", "max") == "10"
  tab.type("Bend", "10")
  expect tab.has_text(css(".summary"), "turns it 10° clockwise") and tab.is_enabled("Wire it")
}

test "a bend isn't carried over to the next branch" {
  tab = open_tab("/")
  tab.click("Wire")
  click_on(tab, low_branch)
  tab.type("Bend", "-20")
  click_on(tab, second_branch)
  expect tab.value("Bend") == "0" and tab.is_disabled("Wire it")
}

test "a wired branch takes no second wire, and grows as it was previewed" {
  tab = open_tab("/")
  tab.click("Wire")
  click_on(tab, second_branch)
  tab.type("Bend", "25")
  tab.click("Wire it")
  click_on(tab, second_branch)
  expect tab.is_visible("This branch is already wired, until autumn, year 8.")
  expect tab.is_disabled("Wire it")
  for _ in 0..5 { tab.click(css(".almanac button")) }
  expect garden_slot(tab).tree == first_garden().preview(Plan.wire(second_branch, 25))[5]
}

test "a touch that's interrupted leaves the bend as it was" {
  tab = open_stem()
  (from, to) = (pixel_of(tab, Point { y: 84.0 }), pixel_of(tab, Point { x: 50.0, y: 110.0 }))
  tab.finger_down(css(".stage"), from.x, from.y)
  tab.finger_move(css(".stage"), to.x, to.y)
  expect tab.value("Bend") == "45"
  tab.cancel_touch()
  expect tab.value("Bend") == "0"
}

test "the handle follows the bend of a twig that's too short to have a ghost" {
  var tree = tree_of([0, 1])
  tree.put(2, Shoot { ..tree.shoot(2), length: 13 })
  tab = open_with(Garden(tree))
  tab.click("Wire")
  tab.type("Seasons ahead", "0")
  click_on(tab, 2)
  for bend in [5, 25] {
    tab.type("Bend", "{bend}")
    wait(1s)
    expect color_on(tab, ".ghosts", knob_of(Figure(tree, :overhead).pieces[2], bend)).a == 255
  }
}

// Something that changes where the handle should be, or what's drawn round it.
fn fiddle(tab: BrowserTab, edit dice: random.Rng) {
  match dice.below(8) {
    0 => tab.type("Seasons ahead", ["0", "0", "1", "12"][dice.below(4)])
    1 => tab.click(["Lean", "Rich"][dice.below(2)])
    2 => tab.resize(1100 + 100 * dice.below(3), 800)
    else => tab.type("Bend", "{5 * dice.below(17) - 40}")
  }
}

test "whatever is changed, the handle is drawn at the bend that's on the slider" {
  set_time_limit(120s)
  var dice = random.new(each(0..3)), tree = tree_of([0])
  tree.put(1, Shoot { ..tree.shoot(1), length: 5 + dice.below(12) })
  tab = open_with(Garden(tree), screen: :still)
  tab.type("Seasons ahead", "0")
  for key in ["w", "up"] { tab.press_in(css(".stage"), key) }
  for _ in 0..12 {
    fiddle(tab, edit dice)
    wait(100ms)
    bend = tab.value("Bend").to_int() else panic("the slider has no number")
    knob = color_on(tab, ".ghosts", knob_of(Figure(tree, :overhead).pieces[1], bend))
    expect knob == TestColor { r: 0xe8, g: 0x95, b: 0x5a, a: 255 }
  }
}

test "changing back to the shears cuts the chosen branch, and doesn't wire it" {
  tab = open_stem()
  click_on(tab, 2)
  tab.type("Bend", "30")
  tab.click("Shears")
  tab.click("Cut it")
  expect garden_slot(tab).tree.ids() == [0, 1]
}

// Whether there's any bright copper along a shoot.
fn shows_wire(tab: BrowserTab, id: Int) -> Bool {
  pose = Layout(garden_slot(tab).tree).pose(id)
  (from, to) = (pixel_of(tab, pose.from), pixel_of(tab, pose.to))
  List.filled_by(20, i => from.part_way(to, F64(i) / 20.0)).any(pixel => {
    color = tab.color_at(css(".scene"), pixel.x, pixel.y)
    color.r > 200 and color.g > 120
  })
}

test "a wire shows on a short twig at a fork" {
  // It's winter, so no leaves are in the way, and the twig is too steep for snow.
  var tree = tree_of([0, 1, 1])
  tree.put(3, Shoot { ..tree.shoot(3), length: 10, turn: 50 })
  tree.season = 3
  var garden = Garden(tree)
  expect not shows_wire(open_with(garden), 3)
  garden.carry_out(Plan.wire(3, -10))
  expect shows_wire(open_with(garden), 3)
}

test "a wire is drawn on its branch until it comes off" {
  tab = open_tab("/")
  expect not shows_wire(tab, low_branch + 1)
  tab.click("Wire")
  click_on(tab, low_branch)
  tab.type("Bend", "-10")
  tab.click("Wire it")
  expect shows_wire(tab, low_branch + 1)
  for _ in 0..4 { tab.click(css(".almanac button")) }
  expect not shows_wire(tab, low_branch + 1)
}
