import ./samples { Chore, any_tree, maple, tended, tree_of }

fn light_on(tree: Tree, sun: Sun = :overhead) -> Light { Light(tree, Layout(tree), sun) }

test "each tuft of leaves takes a fifth of the light that passes through it" {
  light = light_on(tree_of([0, 1]))

  // Of the five lines of light, only the 26% from straight above meets any leaves.
  expect [light.at(2), light.at(1), light.at(0)] == [100, 95, 91]
}

test "a shadow falls away from the sun" {
  // The branch ends one cell up from the end of the base, and one to the left.
  var tree = Tree(Shoot { parent: 0, gene: 0, length: 28 })
  tree.attach(Shoot { parent: 0, gene: 1, length: 20, turn: -45, has_tip: true })
  expect light_on(tree, :left).at(0) == 94
  expect light_on(tree, :right).at(0) == 98
}

test "old wood has no leaves, and casts little shade" {
  var tree = tree_of([0, 1])
  tree.season = 40
  expect light_on(tree).at(0) == 94
}

test "a cut never leaves a shoot darker" (picks: List<u8>, pick: u8, sun: Sun) {
  whole = any_tree(picks)
  var tree = copy whole
  tree.cut(Int(pick) % whole.shoots.size)
  (before, after) = (light_on(whole, sun), light_on(tree, sun))
  expect tree.ids().all(id => after.at(id) >= before.at(id))
}

// A shoot as the model sees it: the 14 mm square that it ends in, and what gets past it.
data Blocker { id: Int, column: Int, row: Int, passes: F64 }

fn blockers_of(tree: Tree) -> List<Blocker> {
  layout = Layout(tree)
  tree.ids().map(id => {
    (shoot, end) = (tree.shoot(id), layout.pose(id).to)
    Blocker {
      id,
      column: (end.x / 14.0).round().to_int_clamped(),
      row: (end.y / 14.0).round().to_int_clamped(),
      passes: if shoot.has_tip or tree.season < shoot.born + 8 { 0.8 } else { 0.95 },
    }
  })
}

// This looks up at the sky from one shoot, where the real code sweeps a grid from the top down.
fn sky_seen_from(me: Blocker, blockers: [Blocker], sun: Sun) -> F64 {
  var lines = if sun == :overhead {
    [17.0, 20.0, 26.0, 20.0, 17.0]
  } else {
    [36.0, 32.0, 18.0, 8.0, 6.0]
  }

  if sun == :right { lines.reverse() }
  for other in blockers {
    (across, up) = (other.column - me.column, other.row - me.row)
    for i, edit line in lines {
      if up > 0 and across == (i - 2) * up { line *= other.passes }
      if up == 0 and across == 0 and other.id != me.id { line *= other.passes.sqrt() }
    }
  }

  lines.sum()
}

test "the light on each shoot is the sky that it can see, to the nearest percent" (
  chores: List<Chore>,
  sun: Sun,
) {
  tree = tended(maple, chores)
  (light, blockers) = (light_on(tree, sun), blockers_of(tree))
  for it in blockers {
    expect F64(light.at(it.id)).is_near(sky_seen_from(it, blockers, sun), 0.5001)
  }
}
