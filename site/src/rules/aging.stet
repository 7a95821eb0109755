// Words for the claims about growth, each of which compares a tree before and after some change.
import ./tree { Shoot, Tree, base }

// The same length of wood, in the same place and with the same scars, and no thinner.
pub spec fn is_older(shoot: Shoot, was: Shoot) -> Bool {
  shoot.wood >= was.wood
    and shoot.parent == was.parent
    and shoot.gene == was.gene
    and shoot.born == was.born
    and shoot.is_side == was.is_side
    and shoot.turn == was.turn
    and shoot.length == was.length
    and shoot.scars == was.scars
    and (shoot.has_wire_marks or not was.has_wire_marks)
}

// Every shoot that was there still is, and any others have new ids.
pub spec fn keeps_shoots(before: Tree, after: Tree) -> Bool {
  after.season == before.season
    and after.species == before.species
    and after.next_id >= before.next_id
    and (every id, was in before.shoots {
      after.shoots.get(id) is some(shoot) and is_older(shoot, was)
    })
    and (every id, _ in after.shoots { before.shoots.has(id) or id >= before.next_id })
}

pub spec fn has_same_shoots(before: Tree, after: Tree) -> Bool {
  keeps_shoots(before, after) and after.next_id == before.next_id
}

pub spec fn has_new_side_shoot(before: Tree, after: Tree, joint: Int) -> Bool {
  any id, shoot in after.shoots {
    id >= before.next_id and shoot.is_side and shoot.parent == joint
  }
}

pub spec fn has_new_leader(before: Tree, after: Tree, joint: Int) -> Bool {
  any id, shoot in after.shoots {
    id >= before.next_id and not shoot.is_side and shoot.parent == joint
  }
}

// The new shoots are one from each of `joints`, in order, and each has a tip.
spec fn has_sprouted(before: Tree, after: Tree, joints: [Int], is_side: Bool) -> Bool {
  keeps_shoots(before, after)
    and after.next_id == before.next_id + joints.size
    and (every id in before.next_id..after.next_id { after.shoots.has(id) })
    and (every id, shoot in after.shoots {
      if id >= before.next_id {
        shoot.has_tip and shoot.is_side == is_side and shoot.parent == joints[id - before.next_id]
      }
    })
}

// The tips at `joints` have moved on to new shoots, and nothing else has changed.
pub spec fn has_lengthened(before: Tree, after: Tree, joints: [Int]) -> Bool {
  has_sprouted(before, after, joints, false)
    and (every id, was in before.shoots {
      after.shoot(id) == Shoot { ..was, has_tip: was.has_tip and not joints.has(id) }
    })
}

// The buds at `joints` have become side shoots, and nothing else has changed.
pub spec fn has_opened(before: Tree, after: Tree, joints: [Int]) -> Bool {
  has_sprouted(before, after, joints, true)
    and (every id, was in before.shoots {
      after.shoot(id) == Shoot { ..was, has_bud: was.has_bud and not joints.has(id) }
    })
}

// Opening buds doesn't disturb the shoots that tips have just put out.
pub proof fn both_have_sprouted(
  before: Tree,
  between: Tree,
  after: Tree,
  tips: [Int],
  buds: [Int],
) {
  require has_lengthened(before, between, tips) and has_opened(between, after, buds)
  claim every id, shoot in after.shoots { id < before.next_id or shoot.has_tip }
  claim every id: Int { has_new_leader(before, after, id) == tips.has(id) }
  claim every id: Int { has_new_side_shoot(before, after, id) == buds.has(id) }

  prove every id in before.next_id..between.next_id {
    after.shoots.get(id) is some(shoot)
      and shoot.has_tip
      and not shoot.is_side
      and shoot.parent == tips[id - before.next_id]
  }

  prove every i in 0..buds.size { has_new_side_shoot(before, after, buds[i]) } by {
    prove after.shoots.has(between.next_id + i)
  }
}

pub spec fn bears_a_shoot(tree: Tree, joint: Int) -> Bool {
  any id, shoot in tree.shoots { id != base and shoot.parent == joint }
}

// There are no new shoots, and only those with no vigor and no scars have gone.
pub spec fn has_only_shed(before: Tree, after: Tree) -> Bool {
  after.season == before.season
    and after.species == before.species
    and after.next_id == before.next_id
    and (every id, shoot in after.shoots {
      before.shoots.get(id) is some(was)
        and shoot == Shoot { ..was, has_bud: was.has_bud or shoot.has_bud }
    })
    and (every id, was in before.shoots {
      after.shoots.has(id) or (was.vigor == 0 and was.scars.is_empty())
    })
}

// Whether a shoot has no vigor, and nothing else to keep it on the tree.
pub spec fn is_dead_twig(tree: Tree, id: Int) -> Bool {
  tree.shoots.get(id) is some(shoot)
    and id != base
    and shoot.vigor == 0
    and shoot.scars.is_empty()
    and not bears_a_shoot(tree, id)
}
