import ./care { Care }
import ./growth { grown }
import ./layout { Layout }
import ./nursery { young_tree }
import ./samples { forked }

test "a wire shares its bend along the branch, and moves nothing else" {
  var tree = forked()
  bend(edit tree, 4, 31)
  expect tree.ids().map(id => tree.shoot(id).turn) == [0, 0, 0, 0, 75, 16]
  expect Layout(tree).pose(5).heading == 91.0
  expect tree.ids().filter(id => tree.shoot(id).wire is not none) == [4, 5]
}

test "a branch only bends so far, and a trunk far less" {
  var tree = forked()
  bend(edit tree, 5, -500)
  expect tree.shoot(5).turn == -80
  expect most_bend(young_tree(2), 1) == 10
}

test "the base, a missing branch and one that's already wired don't bend" {
  var tree = forked()
  bend(edit tree, 4, 20)
  once = copy tree
  bend(edit tree, each(0, 4, 5, 99), 20)
  expect tree == once
}

test "a wire comes off after a year, and marks only wood that swelled under it" {
  var tree = young_tree(2)
  limb = tree.children(2)[1]
  twig = tree.ids().last() else panic("the tree has no shoots")
  bend(edit tree, limb, -20)
  bend(edit tree, twig, 20)
  bent = tree.shoot(limb).turn
  for _ in 0..4 {
    expect tree.shoot(limb).wire is not none
    tree = grown(tree, Care { feed: :rich })
  }

  expect tree.shoots.all((_, shoot) => shoot.wire is none)
  expect tree.shoot(limb).turn == bent
  expect tree.shoot(limb).has_wire_marks and not tree.shoot(twig).has_wire_marks
}
