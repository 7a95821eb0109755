// The direction and the length of new growth.
import ./calendar { seasons_a_year }
import ./care { Care }
import ./genes { mixed, quirk, share }
import ./layout { Pose }
import ./point { normalized, toward }
import ./species { Species }
import ./tree { Length, Shoot, Tree }

// How far from the soil the roots can push a tip. It creeps up as the tree ages.
fn reach_limit(tree: Tree) -> Int { 380 + 2 * min(tree.season / seasons_a_year, 30) }

// A tip that's far from the roots, or down at the soil, renews its leaves where it is.
pub fn has_room(tree: Tree, pose: Pose) -> Bool {
  pose.reach < reach_limit(tree) and pose.to.y > 25.0
}

// The shoot that grows from the tip of `parent`, or from its bud if `is_side`.
pub fn sprout(tree: Tree, parent: Int, pose: Pose, care: Care, is_side: Bool) -> Shoot {
  require tree.shoots.has(parent)
  claim result.parent == parent and result.is_side == is_side and result.has_tip

  // It has a bud of its own and leaves for two years, and it's only as strong as its parent, so a
  // weak twig can't escape the shade's toll by sprouting.
  claim result.has_bud and result.born == tree.season and result.vigor == tree.shoot(parent).vigor
  claim result.scars.is_empty() and result.wire is none and not result.has_wire_marks

  from = tree.shoot(parent)

  // The season counts, so that a branch that's cut off doesn't just grow back as it was.
  gene = mixed(from.gene, if is_side { tree.season } else { -1 })
  onward = pose.heading + tree.species.zigzag * quirk(gene, 1)
  heading = if is_side { side_heading(gene, pose) } else { onward }
  turn = normalized(settled(heading, pose, tree.species, care) - pose.heading)
  Shoot {
    parent,
    gene,
    born: tree.season,
    turn: turn.round().to_int_clamped(-180, 180),
    length: length_of(gene, reach_limit(tree) - pose.reach, from.vigor, tree.species, care),
    vigor: from.vigor,
    is_side,
    has_tip: true,
  }
}

// A bud may be on either side of its shoot, but it never heads for the ground.
fn side_heading(gene: u32, pose: Pose) -> F64 {
  angle = (48.0 + 22.0 * share(gene, 2)).copysign(quirk(gene, 3))
  if toward(pose.heading + angle).y < -0.3 { pose.heading - angle } else { pose.heading + angle }
}

// Growth bends a little toward the sun, and toward the slope that branches settle at.
fn settled(heading: F64, pose: Pose, species: Species, care: Care) -> F64 {
  outward = toward(heading).x + pose.to.x / 500.0
  goal = species.spread.copysign(outward) + care.sun.lean
  heading + 0.22 * normalized(goal - heading)
}

fn length_of(gene: u32, room: Int, vigor: Int, species: Species, care: Care) -> Length {
  slowing = (F64(room) / 130.0).clamp(0.65, 1.0)
  strength = (0.5 + F64(vigor) / 200.0) * F64(care.feed.growth) / 100.0
  length = species.stride * slowing * strength * (1.0 + 0.25 * quirk(gene, 4))
  length.round().to_int_clamped(4, 60)
}
