// The picture of today's tree.
import test_tabs { BrowserTab, css, open_tab, wait }
import ./driving { click_on, color_on, garden_slot, low_branch, open_with, pixel_of }
import ./paint/figure { Figure }
import ./paint/scars_and_wire { scar_center }
import ./rules/garden { Garden }
import ./rules/point { Point }
import ./rules/samples { tree_of }
import ./rules/tree { Shoot, Tree }

with test_tabs

test "the tree stands in a blue pot, with a brown trunk" {
  tab = open_tab("/")
  glaze = color_on(tab, ".scene", Point { y: -35.0 })
  expect glaze.b > glaze.r + 30
  bark = color_on(tab, ".scene", Point { x: -4.0, y: 20.0 })
  expect bark.r > bark.g > bark.b
}

test "a cut leaves a pale scar on the trunk, which is counted" {
  tab = open_tab("/")
  expect tab.has_text(css(".facts"), "· 0 scars")
  click_on(tab, low_branch)
  tab.click("Cut it")
  expect tab.has_text(css(".facts"), "· 1 scar")
  stump = Figure(garden_slot(tab).tree, :overhead).pieces[2]
  face = color_on(tab, ".scene", scar_center(stump, stump.shoot.scars[0]) + Point { y: 2.5 })
  expect face.r > 220 and face.g > 200
}

// A bare trunk of two lengths, 40 mm thick, with two branches at the joint between them.
fn stout_trunk() -> Tree {
  var tree = Tree(Shoot { parent: 0, gene: 0, length: 60, wood: 125_000 })
  tree.attach(Shoot { parent: 0, gene: 1, length: 60, wood: 125_000 })
  for turn in [-90, 90] {
    tree.attach(Shoot { parent: 0, gene: 2, length: 60, turn, wood: 8000 })
  }

  tree.season = 40
  tree
}

test "two scars at one joint are both counted, and both still show after fifty years" {
  var tree = stout_trunk()
  for branch in [2, 3] { tree.cut(branch) }
  tree.season += 200
  tab = open_with(Garden(tree))
  expect tab.has_text(css(".facts"), "· 2 scars")
  stump = Figure(tree, :overhead).pieces[0]
  for scar in stump.shoot.scars {
    // Weathered wood is gray, and far paler than any bark.
    expect color_on(tab, ".scene", scar_center(stump, scar) + Point { y: 2.7 }).b > 140
  }
}

test "a wire's marks show as dark lines on the bark" {
  brightness = [false, true].map(has_wire_marks => {
    var tree = stout_trunk()
    tree.put(1, Shoot { ..tree.shoot(1), has_wire_marks })
    tab = open_with(Garden(tree))
    List.filled_by(20, i => color_on(tab, ".scene", Point { y: 80.0 + F64(i) }).r).sum()
  })

  expect brightness[1] < brightness[0] - 30
}

// Whether anything is adrift just beside a tree of one short shoot.
fn has_weather(tab: BrowserTab) -> Bool {
  (first, last) = (pixel_of(tab, Point { y: 20.0 }), pixel_of(tab, Point { x: 30.0, y: -40.0 }))
  List.filled_by(400, i => i).any(i => {
    x = first.x + (last.x - first.x) * F64(i % 10) / 10.0
    y = first.y + (last.y - first.y) * F64(i / 10) / 40.0
    tab.color_at(css(".weather"), x, y).a > 0
  })
}

test "falling leaves don't hang in the air once motion is unwelcome" {
  set_time_limit(120s)
  var tree = tree_of([])
  tree.season = 2
  tab = open_with(Garden(tree))
  wait(100ms)
  expect has_weather(tab)
  tab.set_reduced_motion(true)
  wait(100ms)
  expect not has_weather(tab)
}
