// A young tree as it comes from the nursery, with a curved trunk and a few branches to start from.
import ./calendar { seasons_a_year }
import ./care { Care }
import ./genes { mixed, quirk }
import ./growth { grown }
import ./species { Species }
import ./tree { Shoot, Tree, base }

// The heading of each length of the trunk, from the soil up.
const trunk_headings = [-8, -26, -30, -4, 30, 48, 34, 0, -34, -44, -20, 14, 30, 4]

// Each branch leaves the trunk on the outside of a bend, at the end of length number `joint`.
data Limb { joint: Int, heading: Int, lengths: Int }

const limbs = [
  Limb { joint: 2, heading: -84, lengths: 4 },
  Limb { joint: 6, heading: 96, lengths: 4 },
  Limb { joint: 9, heading: -92, lengths: 2 },
  Limb { joint: 12, heading: 84, lengths: 1 },
]

// The nursery shapes a tree until it's this old, and then lets it grow until it's sold.
const shaped_at = 3 * seasons_a_year

pub fn young_tree(seed: u32, species: Species = :maple) -> Tree {
  var tree = trunk(seed, species)
  for limb in limbs { add_limb(edit tree, limb, seed) }
  while tree.season < species.sold_at { tree = grown(tree, Care {}) }
  tree
}

// A heading for this seed's tree, which may be a mirror image of the plan, and strays from it.
fn varied(heading: Int, seed: u32, salt: Int) -> Int {
  side = if seed % 2 == 0 { 1 } else { -1 }
  side * heading + (11.0 * quirk(seed, salt)).to_int_clamped()
}

fn trunk_heading(seed: u32, joint: Int) -> Int { varied(trunk_headings[joint], seed, joint) }

fn trunk_shoot(seed: u32, joint: Int) -> Shoot {
  left_above = trunk_headings.size - joint
  Shoot {
    parent: joint - 1,
    gene: mixed(seed, joint),
    turn: trunk_heading(seed, joint)
      - if joint == base { 0 } else { trunk_heading(seed, joint - 1) },
    length: 15 + left_above,
    wood: 900 * left_above * left_above,
    has_tip: left_above == 1,
    // The nursery rubs off the buds on the trunk.
    has_bud: left_above <= 2,
  }
}

fn trunk(seed: u32, species: Species) -> Tree {
  var tree = Tree(trunk_shoot(seed, base), species: species)
  for joint in 1..trunk_headings.size { tree.attach(trunk_shoot(seed, joint)) }
  tree.season = shaped_at
  tree
}

fn add_limb(edit tree: Tree, limb: Limb, seed: u32) {
  tree.put(limb.joint, Shoot { ..tree.shoot(limb.joint), has_bud: false })
  var parent = limb.joint, heading = trunk_heading(seed, limb.joint)
  for step in 0..limb.lengths {
    salt = 100 * limb.joint + step
    next_heading = varied(limb.heading + if step % 2 == 0 { 0 } else { 14 }, seed, salt)
    left_beyond = limb.lengths - step
    parent = tree.attach(Shoot {
      parent,
      gene: mixed(seed, salt),
      turn: next_heading - heading,
      // Much of the first length is inside the trunk.
      length: if step == 0 { 40 } else { 23 },
      wood: 2200 * left_beyond,
      is_side: step == 0,
      has_tip: left_beyond == 1,
    })

    heading = next_heading
  }
}
