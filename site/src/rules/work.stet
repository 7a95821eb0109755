// What a plan does to a tree.
import json { Json }
import ./plan { Mark, Plan, is_cut_off }
import ./tree { Scar, Shoot, Tree, Wire, base, descends }
import ./wiring { bend, is_newly_wired }

// The cuts and wires of a plan that count. The gallery's keys have its JSON, so that mustn't
// change.
pub type Work =
  | wait
  | cut(branch: Int)
  | wire(branch: Int, degrees: Int)
  | several(List<Int>, List<(Int, Int)>)

pub Work is Json

pub fn Work.new(tree: Tree, plan: Plan) -> Work {
  (cuts, wires) = (plan.cuts(tree), plan.bends(tree))
  match (cuts[..], wires[..]) {
    ([], []) => :wait
    ([branch], []) => :cut(branch)
    ([], [(branch, degrees)]) => :wire(branch, degrees)
    else => :several(cuts, wires)
  }
}

// The tree just after a plan is carried out. Cuts come first. Wires go on what's left, outermost
// first, so that an inner one stops short of an outer one.
pub fn worked(take tree: Tree, plan: Plan) -> Tree {
  spec before = old tree
  spec cuts = plan.cuts(before)
  spec wires = plan.bends(before)
  claim if plan.marks.is_empty() { identical(result, before) }
  claim is_same_age(before, result)

  // Exactly the branches that are marked for cutting go, with their descendants.
  claim every id: Int {
    result.shoots.has(id) == (before.shoots.has(id) and not is_cut_off(before, plan, id))
  }

  // Each cut that isn't idle leaves a stump, with one scar and a bud. What's left is otherwise
  // untouched, unless a wire that isn't idle is wound round it.
  claim every branch in cuts { result.shoots.has(before.shoot(branch).parent) }
  claim every id, shoot in result.shoots {
    was = before.shoot(id)
    is_left_by(before, cuts, id, Shoot { ..shoot, turn: was.turn, wire: was.wire })
      and ((shoot.turn == was.turn and shoot.wire == was.wire)
        or (may_be_wired(before, wires, id)
          and shoot.wire == Wire { since: before.season, wood: was.wood }))
  }

  // Each of those wires goes on, unless it has no bend.
  claim every branch in plan.wires(before) {
    result.shoots.get(branch) is some(shoot)
      and (plan.bend_of(branch) == 0 or shoot.wire is not none)
  }

  (branches, bends) = (plan.cuts(tree), plan.bends(tree))
  proof counted_cuts_take_all(before, plan)
  pruned = with_cuts(tree, branches)
  proof keeps_descent(before, pruned)
  prove every id, _ in pruned.shoots {
    if may_be_wired(pruned, bends, id) { may_be_wired(before, bends, id) }
  }

  spec unwired = pruned
  wired = with_wires(pruned, bends)
  prove every id, shoot in wired.shoots {
    was = before.shoot(id)
    Shoot { ..shoot, turn: was.turn, wire: was.wire } == unwired.shoot(id)
  }

  wired
}

// The order of marking never matters. Maps are equal if they have the same entries, in any order.
pub proof fn order_never_matters(tree: Tree, one: Plan, other: Plan) {
  require one == other
  claim identical(worked(tree, one), worked(tree, other))

  prove every id: Int { one.is_idle(tree, id) == other.is_idle(tree, id) }
  prove identical(one.cuts(tree), other.cuts(tree))
  prove identical(one.wires(tree), other.wires(tree))
  prove every id: Int { one.bend_of(id) == other.bend_of(id) }
}

spec fn is_same_age(before: Tree, after: Tree) -> Bool {
  after.season == before.season
    and after.next_id == before.next_id
    and after.species == before.species
}

spec fn is_part_of(part: Tree, whole: Tree) -> Bool {
  every id, shoot in part.shoots { whole.shoots.get(id)?.parent == shoot.parent }
}

proof fn keeps_descent(whole: Tree, part: Tree) {
  require is_part_of(part, whole)
  claim every id, _ in part.shoots {
    every branch: Int { descends(part, id, branch) == descends(whole, id, branch) }
  }

  prove every id, _ in part.shoots {
    every branch: Int { descends(part, id, branch) == descends(whole, id, branch) }
  } by {
    same_descent(whole, part, id, branch)
  }
}

proof fn same_descent(whole: Tree, part: Tree, id: Int, branch: Int) {
  require is_part_of(part, whole) and part.shoots.has(id)
  decreases max(id, 0)
  claim descends(part, id, branch) == descends(whole, id, branch)

  if id != base { same_descent(whole, part, part.shoot(id).parent, branch) }
}

spec fn is_within_any(tree: Tree, id: Int, branches: [Int]) -> Bool {
  any branch in branches { descends(tree, id, branch) }
}

// An idle cut takes nothing that the others don't.
proof fn counted_cuts_take_all(tree: Tree, plan: Plan) {
  claim every id: Int {
    is_cut_off(tree, plan, id) == is_within_any(tree, id, plan.cuts(tree))
  }

  prove every id: Int {
    is_cut_off(tree, plan, id) == is_within_any(tree, id, plan.cuts(tree))
  } by {
    counted_cut_takes(tree, plan, id)
  }
}

proof fn counted_cut_takes(tree: Tree, plan: Plan, id: Int) {
  decreases max(id, 0)
  claim is_cut_off(tree, plan, id) == is_within_any(tree, id, plan.cuts(tree))

  if tree.is_branch(id) { counted_cut_takes(tree, plan, tree.shoot(id).parent) }
}

// Whether this is what those cuts leave of a shoot. It keeps its old scars, and for each branch
// that it bore, it gains a bud and a scar with today's date and that branch's angle and thickness.
spec fn is_left_by(tree: Tree, cuts: [Int], id: Int, shoot: Shoot) -> Bool {
  was = tree.shoots.get(id) else return false
  borne = cuts.filter(branch => tree.shoot(branch).parent == id)
  shoot == Shoot { ..was, scars: shoot.scars, has_bud: was.has_bud or not borne.is_empty() }
    and shoot.scars == was.scars + borne.map(branch => scar_of(tree, branch))
}

spec fn scar_of(tree: Tree, branch: Int) -> Scar {
  Scar { season: tree.season, turn: tree.shoot(branch).turn, wood: tree.shoot(branch).wood }
}

spec fn is_pruned_from(before: Tree, after: Tree, cuts: [Int]) -> Bool {
  is_same_age(before, after)
    and (every id: Int {
      after.shoots.has(id) == (before.shoots.has(id) and not is_within_any(before, id, cuts))
    })
    and (every id, shoot in after.shoots { is_left_by(before, cuts, id, shoot) })
}

fn with_cuts(take tree: Tree, cuts: [Int]) -> Tree {
  spec before = old tree
  proved require every branch in cuts { tree.is_branch(branch) }
  proved require every i in 0..cuts.size { not is_within_any(tree, cuts[i], cuts[..i]) }
  claim is_pruned_from(before, result, cuts)
  claim if cuts.is_empty() { identical(result, before) }

  for i, branch in cuts {
    invariant is_pruned_from(before, tree, cuts[..i])
    invariant if i == 0 { identical(tree, before) }

    proof keeps_descent(before, tree)
    tree.cut(branch)
  }

  tree
}

spec fn may_be_wired(tree: Tree, wires: [(Int, Int)], id: Int) -> Bool {
  id != base and tree.shoot(id).wire is none and any wire in wires {
    wire.1 != 0 and descends(tree, id, wire.0) and tree.shoot(wire.0).wire is none
  }
}

spec fn is_wired_by(before: Tree, after: Tree, wires: [(Int, Int)]) -> Bool {
  is_same_age(before, after)
    and (every id: Int { after.shoots.has(id) == before.shoots.has(id) })
    and (every id, was in before.shoots {
      after.shoot(id) == was
        or (may_be_wired(before, wires, id) and is_newly_wired(after.shoot(id), was, before.season))
    })
    and (every wire in wires {
      if wire.1 != 0 and before.is_branch(wire.0) { after.shoot(wire.0).wire is not none }
    })
}

fn with_wires(take tree: Tree, wires: [(Int, Int)]) -> Tree {
  spec before = old tree
  claim is_wired_by(before, result, wires)
  claim if wires.is_empty() { identical(result, before) }

  for i, (branch, degrees) in reverse wires {
    invariant is_wired_by(before, tree, wires[i..])
    invariant if i == wires.size { identical(tree, before) }

    proof keeps_descent(before, tree)
    bend(edit tree, branch, degrees)
  }

  tree
}
