import ./care { Sun }
import ./nursery { young_tree }
import ./samples { forked, tree_of }
import ./species { Species }

fn in_season(take tree: Tree, season: Size) -> Tree {
  tree.season = season
  tree
}

fn after_years(take tree: Tree, years: Int, care: Care) -> Tree {
  for _ in 0..4 * years { tree = grown(tree, care) }
  tree
}

test "in a growing season each tip lengthens, and each bud that wakes becomes a side shoot" {
  next = grown(in_season(tree_of([0, 1]), each(0, 3)), Care {})
  expect next.ids() == [0, 1, 2, 3, 4]
  expect next.shoot(3).parent == 2 and not next.shoot(3).is_side
  expect next.shoot(4).parent == 0 and next.shoot(4).is_side
  expect next.ids().filter(id => next.shoot(id).has_tip) == [3, 4]
  expect next.ids().filter(id => not next.shoot(id).has_bud) == [0]
}

test "a tip that's too far from the roots, or down at the soil, stays where it is" {
  // The roots can push a tip 380 mm at first and 382 a year later, if it's over 25 mm up.
  (length, turn, season, does_lengthen) = each(
    (179, 0, 0, true),
    (180, 0, 0, false),
    (180, 0, 4, true),
    (174, 180, 0, true),
    (176, 180, 0, false),
  )

  var tree = Tree(Shoot { parent: 0, gene: 0, length: 200, has_bud: false })
  tip = tree.attach(Shoot { parent: 0, gene: 2, length, turn, has_tip: true })
  next = grown(in_season(tree, season), Care {})
  expect next.children(tip).size == if does_lengthen { 1 } else { 0 }
  expect next.shoot(tip).has_tip == not does_lengthen
}

test "nothing sprouts in autumn or winter" {
  expect grown(in_season(forked(), each(1, 2)), Care {}).ids() == forked().ids()
}

test "in autumn wood thickens by the leaves that it feeds, and bare wood doesn't" {
  // This late, only the two tips have leaves. One adds 200 / 25, and two add 800 / 26.
  var tree = in_season(forked(), 41)
  next = grown(tree, Care {})
  expect next.ids().map(id => next.shoot(id).wood) == [130, 130, 108, 108, 108, 108]
  expect grown(tree, Care { feed: :rich }).shoot(0).wood == 143
  tree.cut(5)
  expect grown(tree, Care {}).shoot(4).wood == 100
}

test "a lone leafy shoot still thickens a thick trunk" {
  var tree = after_years(young_tree(2, species: :cherry), 1, Care {})
  tree.cut(1)
  summer = grown(tree, Care {})
  expect summer.shoots.size == 2
  expect grown(summer, Care {}).shoot(base).wood == summer.shoot(base).wood + 1
}

test "young wood has leaves for two years, and thickens for that long without a tip" {
  stem = Tree(Shoot { parent: 0, gene: 0, length: 30, born: 0 })
  expect [1, 5, 9].map(summer => grown(in_season(stem, summer), Care {}).shoot(0).wood)
    == [108, 108, 100]
}

test "more leaves, richer feed and thinner wood never add less" (wood: u32, leaves: u16) {
  gain = wood_gained(wood, leaves, :lean)
  expect wood_gained(wood, Int(leaves) + 1, :lean) >= gain
  expect wood_gained(wood, leaves, :rich) >= gain
  expect wood_gained(Int(wood) + 500, leaves, :lean) <= gain
}

test wood_gained {
  0, 1, :lean        => 8
  38_000, 100, :lean => 10_000
  38_000, 100, :rich => 14_000
  176_400, 1, :lean  => 1
  176_400, 0, :rich  => 0
}

// A tree and its twig, which ends just under a fan of leafy shoots.
fn shaded_twig(vigor: Percent) -> (Tree, Int) {
  var tree = Tree(Shoot { parent: 0, gene: 0, length: 28, has_bud: false })
  twig = tree.attach(Shoot { parent: 0, gene: 1, length: 28, vigor, is_side: true })
  for turn in -40..=40 by 2 {
    tree.attach(Shoot { parent: 0, gene: 2, length: 46, turn, has_tip: true })
  }

  (tree, twig)
}

test "a twig in the shade weakens, and falls in winter once it's spent" {
  (tree, twig) = shaded_twig(20)
  expect grown(in_season(tree, 1), Care {}).shoot(twig).vigor < 20
  next = grown(in_season(tree, 2), Care {})
  expect not next.shoots.has(twig)
  expect next.shoot(0).has_bud and next.shoot(0).scars.is_empty()
}

test vigor_after {
  100, 43 => 91
  100, 0  => 48
  5, 43   => 0
  0, 44   => 10
  95, 100 => 100
}

test "a shaded twig weakens in every season, while a lit one recovers" {
  var (tree, twig) = shaded_twig(60)
  tree.put(twig + 1, Shoot { ..tree.shoot(twig + 1), vigor: 60 })
  next = grown(in_season(tree, each(0..4)), Care {})
  expect next.shoot(twig).vigor < 60 and next.shoot(twig + 1).vigor == 70
}

test "a spent branch falls whole in one winter, and not before" {
  var (tree, twig) = shaded_twig(0)
  end = tree.attach(Shoot { parent: twig, gene: 3, length: 1, vigor: 0 })
  season = each(0..4)
  next = grown(in_season(tree, season), Care {})
  expect [twig, end].count(id => next.shoots.has(id)) == if season == 2 { 0 } else { 2 }
}

test "a joint gets its bud back when a side shoot falls, but not when its leader does" {
  var (tree, twig) = shaded_twig(0)
  is_side = each(false, true)
  tree.put(twig, Shoot { ..tree.shoot(twig), is_side })
  next = grown(in_season(tree, 2), Care {})
  expect not next.shoots.has(twig) and next.shoot(base).has_bud == is_side
}

test "a spent shoot stays for as long as it bears a live one" {
  var (tree, twig) = shaded_twig(0)
  tree.attach(Shoot { parent: twig, gene: 3, length: 100 })
  expect grown(in_season(tree, 2), Care {}).shoot(twig).vigor == 0
}

test "a tree cut down to its base grows back" {
  var tree = young_tree(u32(each(0..8)))
  tree.cut(1)
  expect after_years(tree, 3, Care {}).shoots.size > 5
}

test "growth leans toward the sun" {
  middle = Sun.all.map(sun => {
    tree = after_years(young_tree(2), 5, Care { sun })
    layout = Layout(tree)
    tree.ids().sum(id => layout.pose(id).to.x.to_int_clamped()) / tree.shoots.size
  })

  expect middle[0] < middle[1] < middle[2]
}

test "a tree that's left for a century stays small enough to draw and to save" {
  young = young_tree(2, species: each(Species.all))
  tree = after_years(young, 100, Care { sun: each(Sun.all), feed: each(Feed.all) })
  expect 100 < tree.shoots.size < 1200
}

test "a stub that's shaded out keeps its scar" {
  var tree = young_tree(2)
  tree.cut(18)
  tree = after_years(tree, 3, Care {})
  tree.cut(11)
  tree = after_years(tree, 25, Care {})
  expect tree.shoot(10).vigor == 0
  expect tree.shoots.values().sum(shoot => shoot.scars.size) == 2
}

test "every tree from the nursery is leafy, unscarred and of a size to work on" {
  tree = young_tree(u32(each(0..20)) * 50_021, species: each(Species.all))
  expect 80 < tree.shoots.size < 400
  expect tree.shoots.count((_, shoot) => shoot.has_tip) > 15
  expect tree.shoots.all((_, shoot) => shoot.scars.is_empty())
}
