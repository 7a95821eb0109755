import ./samples { any_tree, tree_of }

fn light_on(tree: Tree, sun: Sun = :overhead) -> Light { Light(tree, Layout(tree), sun) }

test "each tuft of leaves takes a fifth of the light that passes through it" {
  light = light_on(tree_of([0, 1]))

  // Of the five lines of light, only the 26% from straight above meets any leaves.
  expect [light.at(2), light.at(1), light.at(0)] == [100, 95, 91]
}

test "a shadow falls away from the sun" {
  // The branch ends one cell up from the end of the base, and one to the left.
  var tree = Tree(Shoot { parent: 0, gene: 0, length: 28 })
  tree.attach(Shoot { parent: 0, gene: 1, length: 20, turn: -45, has_tip: true })
  expect light_on(tree, :left).at(0) == 94
  expect light_on(tree, :right).at(0) == 98
}

test "old wood has no leaves, and casts little shade" {
  var tree = tree_of([0, 1])
  tree.season = 40
  expect light_on(tree).at(0) == 94
}

test "a cut never leaves a shoot darker" (picks: List<u8>, pick: u8, sun: Sun) {
  whole = any_tree(picks)
  var tree = copy whole
  tree.cut(Int(pick) % whole.shoots.size)
  (before, after) = (light_on(whole, sun), light_on(tree, sun))
  expect tree.ids().all(id => after.at(id) >= before.at(id))
}
