// One season in a tree's life.
import ./buds
import ./calendar { season_of }
import ./care { Care, Feed }
import ./layout { Layout }
import ./light { Light }
import ./sap { Flow }
import ./sprout { has_room, sprout }
import ./tree { Percent, Shoot, Tree, Wood, base, descends }
import ./wiring { unwind_set_wires }

// A shoot with less light than this is in the shade.
pub const shade_line = 44

// A tip with less light than this keeps its leaves, but doesn't lengthen.
const lengthening_line = 60

// The tree one season later. The light and the holds that count are those that it has now.
pub fn grown(tree: Tree, care: Care) -> Tree {
  layout = Layout(tree)
  light = Light(tree, layout, care.sun)
  var next = copy tree
  next.season += 1
  feel_light(edit next, light)
  match season_of(next.season) {
    :spring | :summer => {
      lengthen_tips(edit next, light, layout, care)
      open_buds(edit next, buds.waking(tree, light), layout, care)
    }
    :autumn => thicken(edit next, care.feed)
    :winter => shed_dead_twigs(edit next)
  }

  unwind_set_wires(edit next)
  next
}

fn vigor_after(vigor: Percent, light: Percent) -> Percent {
  // Shade always weakens a shoot, and nothing else does.
  claim if light < shade_line { result < vigor or result == 0 } else { result >= vigor }

  if light < shade_line { max(vigor - 8 - (shade_line - light), 0) } else { min(vigor + 10, 100) }
}

fn feel_light(edit tree: Tree, light: Light) {
  for id in tree.ids() {
    shoot = tree.shoot(id)
    tree.put(id, Shoot { ..shoot, vigor: vigor_after(shoot.vigor, light.at(id)) })
  }
}

fn lengthen_tips(edit tree: Tree, light: Light, layout: Layout, care: Care) {
  for id in tree.ids() {
    shoot = copy tree.shoot(id)
    if shoot.has_tip and light.at(id) >= lengthening_line and has_room(tree, layout.pose(id)) {
      tree.attach(sprout(tree, id, layout.pose(id), care, false))
      tree.put(id, Shoot { ..shoot, has_tip: false })
    }
  }
}

fn open_buds(edit tree: Tree, waking: [Int], layout: Layout, care: Care) {
  for id in waking {
    tree.attach(sprout(tree, id, layout.pose(id), care, true))
    tree.put(id, Shoot { ..tree.shoot(id), has_bud: false })
  }
}

// The wood that a year's leaves add. The gain slows once there's plenty of wood for each leaf.
fn wood_gained(wood: Wood, leaves: Size, feed: Feed) -> Wood {
  claim if leaves == 0 { result == 0 }

  2 * feed.growth * leaves * leaves / (leaves + 24 + wood / 500)
}

fn thicken(edit tree: Tree, feed: Feed) {
  leafy = tree.shoots.keys().filter(id => tree.is_leafy(tree.shoot(id)))
  leaves = Flow(tree, leafy, [1])
  for id in tree.ids() {
    shoot = tree.shoot(id)
    tree.put(id, Shoot { ..shoot, wood: shoot.wood + wood_gained(shoot.wood, leaves.at(id), feed) })
  }
}

// A spent shoot drops off, unless it still bears one that's alive.
fn shed_dead_twigs(edit tree: Tree) {
  var is_bearing = Set<Int>()
  ids = tree.ids()
  for id in reverse ids {
    shoot = tree.shoot(id)
    if id == base or shoot.vigor > 0 or is_bearing.has(id) {
      is_bearing.add(shoot.parent)
    } else {
      tree.drop_twig(id)
    }
  }
}
