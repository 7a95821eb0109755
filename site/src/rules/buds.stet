// Which sleeping buds wake. It's a contest between the light on a bud and the tips beyond it.
import ./light { Light }
import ./sap { Falloff, Flow, arriving }
import ./tree { Percent, Tree, descends }

// A bud wakes once its light is this much more than the hold on it.
pub const waking_margin = 40

// How hard one tip holds back the bud at its own joint, the bud behind that, and so on.
const grip: Falloff = [100, 62, 40, 26, 18, 14, 11, 9, 8]

fn tips(tree: Tree) -> List<Int> {
  claim every id: Int {
    result.has(id) == (tree.shoots.get(id) is some(shoot) and shoot.has_tip)
  }

  tree.shoots.keys().filter(id => tree.shoot(id).has_tip)
}

spec fn hold_on(tree: Tree, bud: Int) -> Int {
  tips(tree).sum(tip => arriving(tree, tip, bud, grip, 0))
}

// How hard the growing tips hold back each joint's bud.
pub fn holds(tree: Tree) -> Flow {
  claim every id: Int { result.at(id) == hold_on(tree, id) }

  Flow(tree, tips(tree), grip)
}

pub fn wakes(light: Percent, hold: Int) -> Bool { light - waking_margin >= hold }

// The shoots whose buds would wake if the tree grew now.
pub fn waking(tree: Tree, light: Light) -> List<Int> {
  claim every id: Int {
    result.has(id)
      == (tree.shoots.get(id) is some(shoot)
        and shoot.has_bud
        and light.at(id) - hold_on(tree, id) >= 40)
  }

  // Nothing wakes in the dark, or right under a growing tip.
  claim every id in result { light.at(id) >= 40 and not tree.shoot(id).has_tip }

  // A well lit bud with no tip left beyond it always wakes, so a hard cut is never the end.
  claim every id, shoot in tree.shoots {
    is_free = every tip in tips(tree) { not descends(tree, tip, id) }
    if shoot.has_bud and is_free and light.at(id) >= 40 { result.has(id) }
  }

  prove every id, shoot in tree.shoots {
    if shoot.has_tip { hold_on(tree, id) >= 100 }
  } by {
    tip_holds_its_own_bud(tree, id)
  }

  hold = holds(tree)
  tree.shoots.keys().filter(id => tree.shoot(id).has_bud and wakes(light.at(id), hold.at(id)))
}

proof fn tip_holds_its_own_bud(tree: Tree, id: Int) {
  require tree.shoots.has(id)
  claim if tree.shoot(id).has_tip { hold_on(tree, id) >= 100 }

  if tree.shoot(id).has_tip { prove tips(tree).has(id) }
}
