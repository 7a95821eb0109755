import ./care { Care }
import ./growth { grown }
import ./layout { Layout }
import ./nursery { young_tree }
import ./samples { any_tree, forked, tree_of }

test "a wire shares its bend along the branch, and moves nothing else" {
  var tree = forked()
  bend(edit tree, 4, 31)
  expect tree.ids().map(id => tree.shoot(id).turn) == [0, 0, 0, 0, 75, 16]
  expect Layout(tree).pose(5).heading == 91.0
  expect tree.ids().filter(id => tree.shoot(id).wire is not none) == [4, 5]
}

test "a branch only bends so far, and a trunk far less" {
  var tree = forked()
  bend(edit tree, 5, -500)
  expect tree.shoot(5).turn == -80
  expect most_bend(young_tree(2), 1) == 10
}

test "the base, a missing branch and one that's already wired don't bend" {
  var tree = forked()
  bend(edit tree, 4, 20)
  once = copy tree
  bend(edit tree, each(0, 4, 5, 99), 20)
  expect tree == once
}

test "a wire covers four shoots, follows the thicker side of a fork, and stops at another wire" {
  var long = tree_of([0, 1, 2, 3, 4])
  bend(edit long, 1, 40)
  expect long.ids().map(id => long.shoot(id).turn) == [0, 10, 10, 10, 10, 0]

  var tree = forked()
  tree.put(4, Shoot { ..tree.shoot(4), wood: 101 })
  bend(edit tree, 5, 7)
  bend(edit tree, 1, 40)
  expect tree.ids().map(id => tree.shoot(id).turn) == [0, 20, 0, 0, 80, 7]
}

test "a wired branch keeps its scars" {
  var tree = forked()
  tree.cut(4)
  scars = copy tree.shoot(1).scars
  bend(edit tree, 1, 30)
  expect tree.shoot(1).wire is not none and tree.shoot(1).scars == scars
}

test "a wire's turns add up to the bend that's asked for, or to the wood's limit" (
  picks: List<u8>,
  pick: u8,
  degrees: Int,
) {
  before = any_tree([0] + picks)
  var tree = copy before
  bend(edit tree, 1 + Int(pick) % (before.shoots.size - 1), degrees)
  expect tree.ids().sum(id => tree.shoot(id).turn - before.shoot(id).turn) == degrees.clamp(-80, 80)
}

test "wood bends four degrees less for each millimeter of its radius" {
  // These have radii of just under 5, 10, 15 and 30 mm.
  limits = [7850, 31400, 70650, 282700].map(wood => {
    var tree = forked()
    tree.put(4, Shoot { ..tree.shoot(4), wood })
    most_bend(tree, 4)
  })

  expect limits == [70, 50, 30, 10]
}

test "a wire marks wood whose radius has grown by half a millimeter, and the marks stay" {
  // These have radii of 10, 10.49 and 10.51 mm.
  var tree = forked()
  tree.put(4, Shoot { ..tree.shoot(4), wood: 31416 })
  bend(edit tree, 4, 20)
  (wood, is_marked) = each((34570, false), (34702, true))
  tree.put(4, Shoot { ..tree.shoot(4), wood })
  for degrees in [20, 0] {
    tree.season += 4
    unwind_set_wires(edit tree)
    expect tree.shoot(4).wire is none and tree.shoot(4).has_wire_marks == is_marked
    bend(edit tree, 4, degrees)
  }
}

test "a wire comes off after a year, and marks only wood that swelled under it" {
  var tree = young_tree(2)
  limb = tree.children(2)[1]
  twig = tree.ids().last() else panic("the tree has no shoots")
  bend(edit tree, limb, -20)
  bend(edit tree, twig, 20)
  bent = tree.shoot(limb).turn
  for _ in 0..4 {
    expect tree.shoot(limb).wire is not none
    tree = grown(tree, Care { feed: :rich })
  }

  expect tree.shoots.all((_, shoot) => shoot.wire is none)
  expect tree.shoot(limb).turn == bent
  expect tree.shoot(limb).has_wire_marks and not tree.shoot(twig).has_wire_marks
}
