import json
import ./samples { any_tree, forked }

test "a cut takes the branch and what grows from it, and leaves a scar and a bud" {
  var tree = forked()
  tree.cut(4)
  expect tree.ids() == [0, 1, 2, 3]
  expect tree.shoot(1).scars == [Scar { season: 0, turn: 60, wood: 100 }]
  expect tree.shoot(1).has_bud
}

test "a second cut at one joint adds its own scar, and leaves the first as it was" {
  var tree = forked()
  tree.put(2, Shoot { ..tree.shoot(2), wood: 700 })
  tree.cut(4)
  tree.season = 5
  tree.cut(2)
  expect tree.shoot(1).scars
    == [Scar { season: 0, turn: 60, wood: 100 }, Scar { season: 5, turn: 0, wood: 700 }]
}

test "cutting the trunk above a fork spares the side branch" {
  var tree = forked()
  tree.cut(2)
  expect tree.ids() == [0, 1, 4, 5]
  expect tree.shoot(1).has_bud and not tree.shoot(1).has_tip
}

test "the base, and a branch that's already gone, can't be cut" {
  var tree = forked()
  tree.cut(4)
  once = copy tree
  tree.cut(each(base, 4, 5, -1))
  expect tree == once
}

// This walks outward from the branch, where the real code walks inward from each shoot.
fn family_of(tree: Tree, id: Int) -> List<Int> {
  [id] + tree.children(id).flat_map(child => family_of(tree, child))
}

test "a cut agrees with a search outward from the branch" (picks: List<u8>, pick: u8) {
  whole = any_tree([0] + picks)
  branch = 1 + Int(pick) % (whole.shoots.size - 1)
  var tree = copy whole
  tree.cut(branch)
  family = family_of(whole, branch)
  expect tree.ids() == whole.ids().filter(id => not family.has(id))
}

test "a saved tree reads back, unless a branch in it floats" {
  text = json.encode(forked())
  expect json.try_decode<Tree>(text) == forked()
  expect json.try_decode<Tree>(text.replace(`"parent":4`, `"parent":9`)) is none
}
