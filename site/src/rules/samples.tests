// Trees for the tests to work on.
import ./tree { Shoot, Tree }

// Shoot i + 1 grows from `parents[i]`, and every end has a tip.
pub fn tree_of(parents: [Int]) -> Tree {
  var tree = Tree(Shoot { parent: 0, gene: 0, length: 30, has_tip: true })
  for i, parent in parents {
    was = copy tree.shoot(parent)
    is_side = not was.has_tip
    tree.put(parent, Shoot { ..was, has_tip: false, has_bud: was.has_bud and not is_side })
    turn = if is_side { 60 } else { 0 }
    tree.attach(Shoot { parent, gene: u32(i + 1), length: 30, turn, is_side, has_tip: true })
  }

  tree
}

// A trunk of 0, 1, 2 and 3, with a branch of 4 and 5 that leaves it at the end of 1.
pub fn forked() -> Tree { tree_of([0, 1, 2, 1, 4]) }

// Makes a tree of any shape from generated numbers.
pub fn any_tree(picks: [u8]) -> Tree {
  tree_of(List.filled_by(picks.size, i => Int(picks[i]) % (i + 1)))
}
