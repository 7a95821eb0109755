// Moving from branch to branch a step at a time, for those who can't point at one exactly.
import ./tree { Tree, base }

pub type Step = outward | inward | next | previous

// Where a step leads. It stays put if there's nowhere to go, and starts at the foot of the trunk.
pub fn climb(tree: Tree, from: Int?, step: Step) -> Int? {
  at = from else return thickest_child(tree, base)
  parent = tree.shoot(at).parent
  match step {
    :outward => thickest_child(tree, at) else at
    :inward => if parent == base { at } else { parent }
    :next => sibling(tree, at, 1)
    :previous => sibling(tree, at, -1)
  }
}

fn thickest_child(tree: Tree, id: Int) -> Int? {
  tree.children(id).max_by(child => tree.shoot(child).wood)
}

fn sibling(tree: Tree, id: Int, places_on: Int) -> Int {
  family = tree.children(tree.shoot(id).parent)
  place = family.find(id) else panic("a shoot isn't among its parent's children")
  family[(place + places_on).floor_mod(family.size)]
}
