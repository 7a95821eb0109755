import ./point { Point }
import ./samples { tree_of }

test "a shoot is 40% longer with rich feed, half as long with no vigor, and shorter near the limit" {
  // This gene's quirk makes a shoot within a few percent of a maple's stride, which is 20 mm.
  gene = List.filled_by(99, i => u32(i)).first_where(it => quirk(it, 4).abs() < 0.04) else 0
  expect length_of(gene, 200, 100, :maple, Care {}) == 20
  expect length_of(gene, 200, 100, :maple, Care { feed: :rich }) == 28
  expect length_of(gene, 200, 0, :maple, Care {}) == 10
  expect length_of(gene, 0, 100, :maple, Care {}) == 13
  expect length_of(gene, 200, 100, :pine, Care {}) == 16
}

test "a new shoot's length comes from its parent's vigor and the feed that's given" {
  var tree = tree_of([])
  pose = Pose { to: Point { y: 30.0 }, reach: 30 }
  is_side = each(false, true)
  usual = sprout(tree, 0, pose, Care {}, is_side).length
  expect sprout(tree, 0, pose, Care { feed: :rich }, is_side).length > usual
  tree.put(0, Shoot { ..tree.shoot(0), vigor: 30 })
  expect sprout(tree, 0, pose, Care {}, is_side).length < usual
}

test "the roots push further each year, until the tree is thirty" {
  limits = [0, 1, 30, 31, 500].map(years => {
    var tree = tree_of([])
    tree.season = 4 * years
    reach_limit(tree)
  })

  expect limits == [380, 382, 440, 440, 440]
}
