// Words for the claims about growth, each of which compares a tree before and after some change.
import ./tree { Shoot, Tree, base }

// The same length of wood, in the same place and with the same scars, and no thinner.
pub spec fn is_older(shoot: Shoot, was: Shoot) -> Bool {
  shoot.wood >= was.wood
    and shoot.parent == was.parent
    and shoot.is_side == was.is_side
    and shoot.turn == was.turn
    and shoot.length == was.length
    and shoot.scars == was.scars
}

// Every shoot that was there still is, and any others have new ids.
pub spec fn keeps_shoots(before: Tree, after: Tree) -> Bool {
  after.season == before.season
    and after.next_id >= before.next_id
    and (every id, was in before.shoots {
      after.shoots.get(id) is some(shoot) and is_older(shoot, was)
    })
    and (every id, _ in after.shoots { before.shoots.has(id) or id >= before.next_id })
}

pub spec fn has_same_shoots(before: Tree, after: Tree) -> Bool {
  keeps_shoots(before, after) and after.next_id == before.next_id
}

pub spec fn keeps_strength(before: Tree, after: Tree) -> Bool {
  every id, was in before.shoots {
    if after.shoots.get(id) is some(shoot) { shoot.vigor == was.vigor and shoot.wood == was.wood }
  }
}

pub spec fn has_new_side_shoot(before: Tree, after: Tree, joint: Int) -> Bool {
  any id, shoot in after.shoots {
    id >= before.next_id and shoot.is_side and shoot.parent == joint
  }
}

// The new shoots are one side shoot from each of `joints`, in order.
pub spec fn has_opened(before: Tree, after: Tree, joints: [Int]) -> Bool {
  keeps_shoots(before, after)
    and keeps_strength(before, after)
    and after.next_id == before.next_id + joints.size
    and (every i in 0..joints.size {
      after.shoots.get(before.next_id + i) is some(shoot)
        and shoot.is_side
        and shoot.parent == joints[i]
    })
}

pub spec fn bears_a_shoot(tree: Tree, joint: Int) -> Bool {
  any id, shoot in tree.shoots { id != base and shoot.parent == joint }
}

// There are no new shoots, and only those with no vigor and no scars have gone.
pub spec fn has_only_shed(before: Tree, after: Tree) -> Bool {
  after.season == before.season
    and (every id, shoot in after.shoots {
      before.shoots.get(id) is some(was) and shoot == Shoot { ..was, has_bud: shoot.has_bud }
    })
    and (every id, was in before.shoots {
      after.shoots.has(id) or (was.vigor == 0 and was.scars.is_empty())
    })
}

// Whether a shoot has no vigor, and nothing else to keep it on the tree.
pub spec fn is_dead_twig(tree: Tree, id: Int) -> Bool {
  tree.shoots.get(id) is some(shoot)
    and id != base
    and shoot.vigor == 0
    and shoot.scars.is_empty()
    and not bears_a_shoot(tree, id)
}
