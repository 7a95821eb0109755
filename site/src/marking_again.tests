// Putting the marks of a shape that was passed up back on the tree.
import test_tabs { BrowserTab, css, wait }
import ./driving {
  first_garden, futures_on, garden_slot, hide_for, left_alone, listed, low_branch, mark_cut,
  mark_three, mark_wire, open_still_tab, plant, press_keys, save_unheard, saved_keepsake,
  second_branch, third_branch, three_marks, titles, to_low, to_lows_end, to_second,
}
import ./rules/care { Care }
import ./rules/garden { Garden }
import ./rules/nursery { young_tree }
import ./rules/plan { Plan }
import ./rules/shape_keys { key_of }

with test_tabs

const three_title = "Had you carried out a plan of 2 cuts and 1 wire"

fn with_three_passed_up() -> BrowserTab {
  tab = open_still_tab()
  mark_three(tab)
  tab.click("Pass it up")
  tab
}

fn open_shape(tab: BrowserTab, title: Str) { tab.click(css(".frame", showing: title)) }

fn mark_again(tab: BrowserTab, title: Str) {
  open_shape(tab, title)
  tab.click("Mark it again")
}

fn heading(tab: BrowserTab) -> Text { tab.texts(css(".plan h2")).join("") }

test "a plan that's marked again is the same plan, however often, in every tab and after a reload" {
  set_time_limit(180s)
  tab = with_three_passed_up()
  key = key_of(first_garden(), three_marks)
  shape = saved_keepsake(tab, key) else panic("the shape isn't saved")
  for _ in 0..2 {
    mark_again(tab, three_title)
    expect tab.count(css("dialog")) == 0 and garden_slot(tab).tree == first_garden().tree
    expect garden_slot(tab).plan == three_marks
    expect heading(tab) == "Your plan: 2 cuts and 1 wire · 56 shoots come off"
    expect futures_on(tab) == [left_alone, "With the plan, 78, 0, 51.3 mm"]
    expect titles(tab) == [three_title] and saved_keepsake(tab, key) == shape
  }

  marks: List<Text> = ["Cut 28 shoots", "Wire 30° clockwise", "Cut 28 shoots"]
  expect listed(open_still_tab()) == marks
  tab.reload()
  expect listed(tab) == marks
}

test "the tree comes into view with the focus, on a desk and on a phone" {
  set_time_limit(120s)
  tab = with_three_passed_up()
  tab.resize(each(1280, 390), 700)
  tab.click("Gallery (1)")
  open_shape(tab, three_title)
  expect tab.bounding_box(css(".stage")).y < -100.0
  expect not tab.overflows_horizontally(css("dialog"))
  tab.click("Mark it again")
  wait(100ms)
  box = tab.bounding_box(css(".stage"))
  expect box.y >= 0.0 and box.y + box.height <= 700.0 and tab.is_focused(css(".stage"))
}

test "its shape comes down if it's carried out, and neither that work nor a tree given up is offered" {
  set_time_limit(180s)
  tab = with_three_passed_up()
  mark_again(tab, three_title)
  tab.click("Carry out the plan")
  expect tab.has_text(css(".facts"), "· 2 scars")
  expect titles(tab) == ["Had you not carried out a plan of 2 cuts and 1 wire"]
  tab.click(css(".frame"))
  expect not tab.is_visible("Mark it again")
  tab.click("Close")
  plant(tab, :pine)
  open_shape(tab, "The tree you gave up")
  expect tab.is_visible("Take it down") and not tab.is_visible("Mark it again")
}

test "a wire and a cut that were left are marked again by keyboard, and make one plan" {
  set_time_limit(180s)
  tab = open_still_tab()
  press_keys(tab, "w {to_second} . . . . . . l s {to_lows_end} l")
  tab.focus(css(".frame", showing: "Had you wired it"))
  for key in ["enter", "shift+tab"] { tab.press(key) }
  expect tab.is_focused("Mark it again")
  tab.press(each("enter", "space"))
  expect tab.is_visible("Your plan: 1 wire") and tab.is_focused(css(".stage"))
  expect futures_on(tab) == [left_alone, "With the plan, 101, 0, 51.9 mm"]
  mark_again(tab, "Had you cut it")
  expect heading(tab) == "Your plan: 1 cut and 1 wire · 28 shoots come off"
  expect futures_on(tab) == [left_alone, "With the plan, 85, 0, 51.1 mm"]
  tab.click("Carry out the plan")
  expect titles(tab)
    == ["Had you not carried out a plan of 1 cut and 1 wire", "Had you cut it", "Had you wired it"]
}

test "the marks that are there stay, unless the shape has one for the same branch" {
  set_time_limit(120s)
  tab = with_three_passed_up()
  mark_wire(tab, to_second, -20)
  mark_cut(tab, to_low)
  mark_again(tab, three_title)
  expect listed(tab)
    == ["Cut 52 shoots", "Cut 28 shoots (idle)", "Wire 30° clockwise", "Cut 28 shoots"]
  expect heading(tab) == "Your plan: 2 cuts and 1 wire · 80 shoots come off"
  expect futures_on(tab) == [left_alone, "With the plan, 56, 0, 50.0 mm"]
}

test "the chosen branch is let go, which hangs nothing, and the care and the slider stay" {
  set_time_limit(120s)
  tab = with_three_passed_up()
  for care in ["Left", "Rich"] { tab.click(care) }
  press_keys(tab, "s {to_low}")
  mark_again(tab, three_title)
  expect tab.is_disabled("Leave it") and titles(tab) == [three_title]
  expect garden_slot(tab).care == Care { sun: :left, feed: :rich }
  expect futures_on(tab) == ["Left alone, 100, 4, 53.3 mm", "With the plan, 83, 0, 52.1 mm"]
  tab.type("Seasons ahead", "5")
  mark_again(tab, three_title)
  expect tab.value("Seasons ahead") == "5"
}

test "a year later it marks the same branches, and its shape stays when they're worked" {
  set_time_limit(120s)
  tab = with_three_passed_up()
  press_keys(tab, "n n n n")
  mark_again(tab, three_title)
  expect tab.is_visible("Autumn, year 8") and garden_slot(tab).plan == three_marks
  expect heading(tab) == "Your plan: 2 cuts and 1 wire · 79 shoots come off"
  expect futures_on(tab) == ["Left alone, 111, 2, 52.9 mm", "With the plan, 84, 2, 52.4 mm"]
  tab.click("Carry out the plan")
  expect titles(tab) == ["Had you not carried out a plan of 2 cuts and 1 wire", three_title]
}

test "it joins a mark that another tab made unheard, but marks nothing on a tree that one changed" {
  set_time_limit(120s)
  tab = with_three_passed_up()
  var changed = first_garden()
  what = each("marks", "season", "tree")
  match what {
    "marks" => changed.mark(low_branch, :cut)
    "season" => changed.pass_seasons(1)
    else => changed = Garden(young_tree(4))
  }

  open_shape(tab, three_title)
  save_unheard(tab, changed)
  tab.click("Mark it again")
  expect listed(tab).size == if what == "marks" { 4 } else { 0 }
  expect tab.has_text(css("body"), "so nothing was done") == (what != "marks")
  expect garden_slot(tab).tree == changed.tree
}

test "two tabs that have shapes open mark both, and each shows the whole plan" {
  set_time_limit(120s)
  (first, second) = (with_three_passed_up(), open_still_tab())
  press_keys(second, "{to_low} l")
  open_shape(first, three_title)
  open_shape(second, "Had you cut it")
  for tab in [first, second] { tab.click("Mark it again") }
  expect garden_slot(first).plan == three_marks.marked(low_branch, :cut)
  expect listed(first).size == 4 and listed(second) == listed(first)
}

fn shortfall(tab: BrowserTab) -> List<Text> { tab.texts(css(".shortfall")) }

test "a branch that has gone or has a wire on is left out, and the page says so before and after" {
  set_time_limit(120s)
  tab = with_three_passed_up()
  press_keys(tab, "s {to_low} enter w {to_second} , enter")
  mark_cut(tab, to_second)
  open_shape(tab, three_title)
  expect shortfall(tab) == [
    "1 branch is no longer on your tree, and can’t be marked.",
    "1 branch has a wire on, and can’t be bent until it comes off.",
  ]

  notices = shortfall(tab)
  tab.click("Mark it again")
  expect notices.all(it => tab.has_text(css(".toasts"), it))
  expect garden_slot(tab).plan == Plan.cut(second_branch).marked(third_branch, :cut)
}

test "a bend shrinks to what the slider now allows, and the page says so" {
  set_time_limit(120s)
  tab = open_still_tab()
  mark_wire(tab, to_second, 60)
  tab.click("Pass it up")
  open_shape(tab, "Had you wired it")
  expect shortfall(tab) == []
  hide_for(tab, 72h)
  tab.click("Mark it again")
  expect tab.is_visible("The wood has thickened, so a marked bend shrank from 60° to 50°.")
  expect listed(tab) == ["Wire 50° clockwise"]
}

test "a shape can't be marked once its twig has fallen" {
  set_time_limit(120s)
  tab = open_still_tab()
  press_keys(tab, "n n n n n n n n {to_low} up right up right up up right n")
  open_shape(tab, "Had you cut it")
  expect shortfall(tab) == ["1 branch is no longer on your tree, and can’t be marked."]
  expect tab.is_disabled("Mark it again")
}

test "an earlier tree's shape isn't offered, even if it was open as another tab planted" {
  set_time_limit(120s)
  (first, second) = (with_three_passed_up(), open_still_tab())
  open_shape(first, three_title)
  expect first.is_enabled("Mark it again")
  plant(second, :maple)
  expect three_marks.marks.keys().all(id => garden_slot(first).tree.is_branch(id))
  expect shortfall(first) == ["This shape is of an earlier tree, so it can’t be marked on yours."]
  expect not first.is_visible("Mark it again")
}

// In windows of these sizes, that's the slider and Carry out the plan.
test "the second half of a double click doesn't work the control that has come under it" {
  set_time_limit(180s)
  tab = open_still_tab()
  press_keys(tab, "{to_low} l")
  (width, height) = each((390, 740), (1280, 540))
  tab.resize(width, height)
  open_shape(tab, "Had you cut it")
  tab.scroll_by(css("dialog"), 0.0, 2000.0)
  wait(1s)
  button = tab.bounding_box("Mark it again")
  tab.point_at(
    "Mark it again",
    button.width * if width < 820 { 0.1 } else { 0.9 },
    button.height / 2.0,
  )
  tab.double_click("Mark it again")
  under = tab.bounding_box(if width < 820 { "Seasons ahead" } else { "Carry out the plan" })
  expect under.y < button.y + button.height / 2.0 < under.y + under.height
  expect listed(tab) == ["Cut 52 shoots"] and tab.value("Seasons ahead") == "12"
  wait(1s)
  tab.click("Seasons ahead")
  expect tab.value("Seasons ahead") == "6"
}
