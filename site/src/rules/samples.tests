// Trees for the tests to work on.
import ./care { Care }
import ./growth { grown }
import ./nursery { young_tree }
import ./plan { Plan }
import ./tree { Shoot, Tree }
import ./wiring { bend }

// Shoot i + 1 grows from `parents[i]`, and every end has a tip.
pub fn tree_of(parents: [Int]) -> Tree {
  var tree = Tree(Shoot { parent: 0, gene: 0, length: 30, has_tip: true })
  for i, parent in parents {
    was = copy tree.shoot(parent)
    is_side = not was.has_tip
    tree.put(parent, Shoot { ..was, has_tip: false, has_bud: was.has_bud and not is_side })
    turn = if is_side { 60 } else { 0 }
    tree.attach(Shoot { parent, gene: u32(i + 1), length: 30, turn, is_side, has_tip: true })
  }

  tree
}

// A trunk of 0, 1, 2 and 3, with a branch of 4 and 5 that leaves it at the end of 1.
pub fn forked() -> Tree { tree_of([0, 1, 2, 1, 4]) }

// Makes a tree of any shape from generated numbers.
pub fn any_tree(picks: [u8]) -> Tree {
  tree_of(List.filled_by(picks.size, i => Int(picks[i]) % (i + 1)))
}

// Something that a keeper does. `pick` chooses among the shoots that the tree has by then.
pub type Chore = cut(pick: u8) | wire(pick: u8, degrees: i8) | wait(Care)

// A tree that has really been tended, so that it may have scars, wires, old wood and shade.
pub fn tended(take tree: Tree, chores: [Chore]) -> Tree {
  for chore in chores {
    ids = tree.ids()
    match chore {
      :cut(pick) => tree.cut(ids[ids.size - 1 - Int(pick) % ids.size])
      :wire(pick, degrees) => bend(edit tree, ids[Int(pick) % ids.size], degrees)
      :wait(care) => tree = grown(tree, care)
    }
  }

  tree
}

// Each pick chooses a shoot, and has a bend if it's for a wire.
pub fn any_plan(tree: Tree, picks: [(u8, i8?)]) -> Plan {
  var plan = Plan {}
  for (pick, bend_by) in picks {
    id = tree.ids()[Int(pick) % tree.shoots.size]
    plan = plan.marked(id, if bend_by is some(degrees) { :wire(degrees) } else { :cut })
  }

  plan
}

// The first tree, which is large enough to shade itself.
pub const maple = young_tree(2)
