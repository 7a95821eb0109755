// The page on a small touch screen.
import json
import test_tabs { BrowserTab, css, open_blank_tab, wait }
import ./driving { first_garden, low_branch, saved_garden }
import ./rules/garden { Garden }
import ./rules/plan { Plan }

with test_tabs

fn open_phone(width: Int, height: Int, garden: Garden = first_garden()) -> BrowserTab {
  tab = open_blank_tab()
  tab.add_touch_screen()
  tab.resize(width, height)
  tab.set_reduced_motion(true)
  tab.store(:local, "garden", json.encode(garden))
  tab.visit("/")
  tab
}

// The first tree, with its lowest branch wired down beside the pot.
fn drooping_garden() -> Garden {
  var garden = first_garden()
  garden.carry_out(Plan.wire(low_branch, -60))
  garden
}

fn tap_stage(tab: BrowserTab, x: F64, y: F64) {
  tab.finger_down(css(".stage"), x, y)
  tab.finger_up()
}

test "a tap on a low twig cuts just that twig, unless Toward the trunk is tapped too" {
  set_time_limit(120s)
  (width, height, x, y, steps, shoots) = each(
    (667, 375, 264.0, 190.0, 0, 4),
    (667, 375, 264.0, 190.0, 1, 6),
    (390, 760, 80.0, 308.0, 0, 1),
  )
  tab = open_phone(width, height, garden: drooping_garden())
  tap_stage(tab, x, y)
  wait(1s)
  for _ in 0..steps { tab.tap("Toward the trunk") }
  tab.tap("Cut it")
  expect first_garden().tree.shoots.size - saved_garden(tab).tree.shoots.size == shoots
}
