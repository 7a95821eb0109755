import ./care { Sun }
import ./layout { Layout }
import ./samples { any_tree, forked, tree_of }
import ./tree { Shoot }

fn waking_in(tree: Tree, sun: Sun = :overhead) -> List<Int> {
  waking(tree, Light(tree, Layout(tree), sun))
}

test "a tip's hold fades along the wood behind it, and the holds of two tips add up" {
  hold = holds(forked())
  expect [3, 2, 5, 4].map(id => hold.at(id)) == [100, 62, 100, 62]
  expect [1, 0].map(id => hold.at(id)) == [40 + 40, 26 + 26]
}

test "a tip's hold fades to 8, and no further" {
  hold = holds(tree_of(List.filled_by(10, i => i)))
  expect List.filled_by(11, back => hold.at(10 - back)) == [100, 62, 40, 26, 18, 14, 11, 9, 8, 8, 8]
}

test "cutting off a tip wakes the buds that it held" {
  var tree = tree_of([0, 1])
  expect waking_in(tree) == [0]
  tree.cut(2)
  expect waking_in(tree) == [0, 1]
}

test "a bud that nothing holds stays asleep in deep shade" {
  // A stub, with a fan of leafy twigs from the base that all end just above it.
  var tree = Tree(Shoot { parent: 0, gene: 0, length: 28, has_bud: false })
  stub = tree.attach(Shoot { parent: 0, gene: 1, length: 28 })
  expect waking_in(tree) == [stub]
  for turn in -40..=40 by 2 {
    tree.attach(Shoot { parent: 0, gene: 2, length: 46, turn, has_tip: true })
  }

  expect holds(tree).at(stub) == 0 and waking_in(tree) == []
}

test "a cut never puts a bud that would have woken back to sleep" (
  picks: List<u8>,
  pick: u8,
  sun: Sun,
) {
  whole = any_tree(picks)
  var tree = copy whole
  tree.cut(Int(pick) % whole.shoots.size)
  after = waking_in(tree, sun)
  expect waking_in(whole, sun).all(id => after.has(id) or not tree.shoots.has(id))
}

expect wakes(90, 50) and not wakes(89, 50) and not wakes(90, 51)
