// A branch that's wired down past the pot.
import test_tabs { css, role }
import ./driving {
  camera_of, first_garden, low_branch, mark_wire, open_still_tab, saved_garden, to_low, to_lows_end,
}
import ./paint/figure { Figure }
import ./rules/point { Point }

with test_tabs

fn is_over_the_pot(point: Point) -> Bool { point.x.abs() < 100.0 and -55.0 < point.y < -12.0 }

test "a branch that's wired down past the pot grows as it did, and its wood is in front of the pot" {
  set_time_limit(120s)
  tab = open_still_tab()
  for (way, bend) in [(to_low, -50), ("{to_low} up", -50), (to_lows_end, -20)] {
    mark_wire(tab, way, bend)
  }

  expect tab.texts(css(".planned dd")) == ["96", "0", "51.7 mm"]
  for target in ["Carry out the plan", "Wait for winter"] { tab.click(target) }
  (camera, figure) = (camera_of(tab), Figure(saved_garden(tab).tree, :overhead))
  limbs = figure.pieces.filter(it => it.to_radius > 1.5 and is_over_the_pot(it.at(0.5)))
  expect not limbs.is_empty()
  for limb in limbs {
    pixel = camera.to_pixel(limb.at(0.5))
    color = tab.color_at(css(".scene"), pixel.x, pixel.y)
    expect color.r > color.b  // The pot is blue, and wood and wire are brown.
  }
}
