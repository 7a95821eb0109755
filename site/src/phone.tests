// The page on a small touch screen.
import test_tabs { BrowserTab, css, open_tab, role, wait }
import ./driving {
  camera_of, first_garden, garden_slot, listed, low_branch, mark_three, open_on, open_with,
  pixel_of, press_keys, spot_on, titles, to_low,
}
import ./paint/figure { Figure }
import ./rules/garden { Garden }
import ./rules/plan { Plan }
import ./rules/point { Point }

with test_tabs

// The first tree, with its lowest branch wired down beside the pot.
fn drooping_garden() -> Garden {
  var garden = first_garden()
  garden.carry_out(Plan.wire(low_branch, -60))
  garden
}

fn tap_stage(tab: BrowserTab, x: F64, y: F64) {
  tab.finger_down(css(".stage"), x, y)
  tab.finger_up()
}

test "a tap on a low twig cuts just that twig, unless Toward the trunk is tapped too" {
  set_time_limit(120s)
  (width, height, x, y, steps, shoots) = each(
    (667, 375, 264.0, 190.0, 0, 4),
    (667, 375, 264.0, 190.0, 1, 6),
    (390, 760, 80.0, 308.0, 0, 1),
  )
  tab = open_with(drooping_garden(), screen: :phone(width, height))
  tap_stage(tab, x, y)
  wait(1s)
  for _ in 0..steps { tab.tap("Toward the trunk") }
  tab.tap("Cut it")
  expect first_garden().tree.shoots.size - garden_slot(tab).tree.shoots.size == shoots
}

test "with either tool, a tap anywhere down the stage only chooses the branch under it" {
  set_time_limit(240s)
  (width, height) = each((667, 375), (390, 760), (320, 480))
  tool = each("s", "w")
  garden = drooping_garden()
  tab = open_with(garden, screen: :phone(width, height))
  (camera, figure) = (camera_of(tab), Figure(garden.tree, :overhead))
  for across in [0.2, 0.4, 0.55] {
    for up in [12.0, 30.0, 60.0, 120.0] {
      pixel = Point { x: camera.width * across, y: camera.height - up }
      for key in ["escape", tool] { tab.press_in("Keys", key) }
      tap_stage(tab, pixel.x, pixel.y)
      expect tab.is_focused(css(".stage"))
      tab.press("s")
      under = figure.branch_near(camera.to_world(pixel), 28.0 / camera.scale)
      expect tab.is_enabled("Cut it") == (under is not none)
      if under is some(branch) {
        shoots = garden.tree.ids().count(id => garden.tree.is_within(id, branch))
        expect tab.has_text(css(".summary"), "takes off {shoots.with_noun("shoot", "shoots")},")
      }
    }
  }

  expect garden_slot(tab).without_time() == garden and tab.is_visible("Gallery (0)")
}

fn is_in_view(tab: BrowserTab, target: Str) -> Bool {
  (box, dialog) = (tab.bounding_box(target), tab.bounding_box(css("dialog")))
  dialog.y <= box.y and box.y + box.height <= dialog.y + dialog.height
}

test "a shape opens at its top, and Enter straight away neither takes it down nor marks it" {
  set_time_limit(120s)
  tab = open_with(first_garden(), screen: :phone(390, 740))
  mark_three(tab)
  for target in ["Pass it up", css(".frame")] { tab.tap(target) }
  expect is_in_view(tab, css("dialog h2")) and is_in_view(tab, role(:img, "The tree as it stood"))
  expect not is_in_view(tab, "Close")
  tab.scroll_by(css("dialog"), 0.0, 2000.0)
  expect ["Take it down", "Mark it again", "Close"].all(it => is_in_view(tab, it))
  tab.tap("Close")

  tab.press_in(css(".frame"), "enter")
  expect is_in_view(tab, css("dialog h2"))
  tab.press("enter")
  expect titles(tab).size == 1 and listed(tab) == []
}

test "every dialog opens at its top, however short the screen, and Enter then changes nothing" {
  set_time_limit(180s)
  (width, height) = each((320, 480), (667, 300))
  tab = open_with(first_garden(), screen: :phone(width, height))
  press_keys(tab, "{to_low} l")
  for opener in ["New tree", "Keys", "Enlarge", css(".frame")] {
    tab.tap(opener)
    expect is_in_view(tab, css("dialog > h2:first-child, dialog header"))
    for key in ["enter", "escape"] { tab.press(key) }
  }

  expect garden_slot(tab).without_time() == first_garden() and titles(tab).size == 1
}

test "on a phone, a tap chooses a branch, and a swipe only scrolls" {
  tab = open_on(Map(), screen: :phone(390, 800))
  tab.set_reduced_motion(false)
  expect not tab.overflows_horizontally(css("html"))
  spot = pixel_of(tab, spot_on(first_garden().tree, low_branch + 1))
  tab.finger_down(css(".stage"), spot.x, spot.y)
  tab.finger_up()
  button = tab.bounding_box("Cut it")
  expect button.y + button.height < 800.0
  tab.tap("Cut it")
  expect garden_slot(tab).tree == first_garden().preview(Plan.cut(low_branch + 1))[0]

  trunk = pixel_of(tab, spot_on(first_garden().tree, 2))
  tab.finger_down(css(".stage"), trunk.x, trunk.y)
  tab.finger_move(css(".stage"), trunk.x, trunk.y - 80.0)
  tab.finger_up()
  expect tab.is_disabled("Cut it")
}

test "on a phone, the buttons are in reach, and cover no future wherever the page is scrolled" {
  set_time_limit(120s)
  tab = open_tab("/")
  height = each(560, 667, 800)
  tab.resize(390, height)
  tab.set_reduced_motion(true)
  press_keys(tab, to_low)
  expect tab.bounding_box("Cut it").y + tab.bounding_box("Cut it").height < F64(height)
  for _ in 0..12 {
    expect not tab.bounding_box(css(".decision")).overlaps(tab.bounding_box(css(".futures")))
    tab.scroll_by(css("html"), 0.0, 40.0)
  }

  expect tab.bounding_box(css(".stage")).y < -400.0
}
