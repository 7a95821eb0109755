// A branch that's wired down past the pot.
import test_tabs { BrowserTab, TestColor, css }
import ./driving {
  camera_of, color_on, first_garden, garden_slot, low_branch, mark_wire, open_still_tab, open_with,
  to_low, to_lows_end,
}
import ./paint/camera { Camera }
import ./paint/figure { Figure }
import ./paint/scars_and_wire { scar_center }
import ./rules/garden { Garden }
import ./rules/point { Point }
import ./rules/tree { Shoot, Tree }

with test_tabs

fn is_over_the_pot(point: Point) -> Bool { point.x.abs() < 100.0 and -55.0 < point.y < -12.0 }

test "a branch that's wired down past the pot grows as it did, and its wood is in front of the pot" {
  set_time_limit(120s)
  tab = open_still_tab()
  for (way, bend) in [(to_low, -50), ("{to_low} up", -50), (to_lows_end, -20)] {
    mark_wire(tab, way, bend)
  }

  expect tab.texts(css(".planned dd")) == ["96", "0", "51.7 mm"]
  for target in ["Carry out the plan", "Wait for winter"] { tab.click(target) }
  (camera, figure) = (camera_of(tab), Figure(garden_slot(tab).tree, :overhead))
  limbs = figure.pieces.filter(it => it.to_radius > 1.5 and is_over_the_pot(it.at(0.5)))
  expect not limbs.is_empty()
  for limb in limbs {
    pixel = camera.to_pixel(limb.at(0.5))
    color = tab.color_at(css(".scene"), pixel.x, pixel.y)
    expect color.r > color.b  // The pot is blue, and wood and wire are brown.
  }
}

// The first tree in winter, with one shoot turned further than a single wire could.
fn turned(id: Int, degrees: Int) -> Tree {
  var tree = first_garden().tree
  tree.put(id, Shoot { ..tree.shoot(id), turn: degrees })
  tree.season += 1
  tree
}

// The colors of a canvas at these points of the tree's world.
fn colors_at(tab: BrowserTab, canvas: Str, camera: Camera, points: [Point]) -> List<TestColor> {
  points.map(it => camera.to_pixel(it)).map(it => tab.color_at(css(canvas), it.x, it.y))
}

test "any wood that's in front of the pot or the bench stands out from it, in each picture" {
  set_time_limit(240s)
  (id, degrees) = each((low_branch, -150), (5, 140), (2, 165))
  tree = turned(id, degrees)
  figure = Figure(tree, :overhead)
  spots = figure.pieces.map(it => it.at(0.5)).filter(it => is_over_the_pot(it) or it.y < -50.0)
  expect spots.size >= 5

  // A stump's picture shows less of the bench, which is much the same further out and down.
  var stump = copy tree
  stump.cut(1)
  bare = open_with(Garden(stump))
  bare.resize(1280, 800, pixel_ratio: 2.0)
  in_view = spots.map(it => Point { x: it.x.clamp(-250.0, 250.0), y: max(it.y, -108.0) })
  behind = colors_at(bare, ".scene", camera_of(bare), in_view)
  bare.close()

  tab = open_with(Garden(tree))
  tab.resize(1280, 800, pixel_ratio: 2.0)
  tab.type("Seasons ahead", "0")
  tab.click("Enlarge")
  box = tab.bounding_box(css("dialog canvas"))
  for (canvas, camera) in [
    (".scene", camera_of(tab)),
    ("dialog canvas", Camera(figure.bounds, box.width, box.height)),
  ] {
    for i, color in colors_at(tab, canvas, camera, spots) {
      was = behind[i]
      expect (color.r - was.r).abs() + (color.g - was.g).abs() + (color.b - was.b).abs() > 50
    }
  }
}

test "a scar shows in front of the pot too, but even a very stout trunk goes into the soil" {
  var tree = Tree(Shoot { parent: 0, gene: 0, length: 20, wood: 1_000_000 })
  tree.attach(Shoot { parent: 0, gene: 1, length: 20, wood: 1_000_000 })
  arm = tree.attach(Shoot { parent: 1, gene: 2, length: 90, turn: 90, wood: 8000 })
  limb = tree.attach(Shoot { parent: arm, gene: 3, length: 75, turn: 90, wood: 8000 })
  tree.cut(tree.attach(Shoot { parent: limb, gene: 4, length: 20, wood: 8000 }))
  tree.season = 11
  tab = open_with(Garden(tree))
  stump = Figure(tree, :overhead).pieces[limb]
  expect color_on(tab, ".scene", scar_center(stump, stump.shoot.scars[0]) + Point { x: 2.5 }).r
    > 190
  glaze = color_on(tab, ".scene", Point { y: -15.0 })
  expect glaze.b > glaze.r + 30
}
