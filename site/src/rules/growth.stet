// One season in a tree's life.
import ./aging {
  both_have_sprouted, has_lengthened, has_new_leader, has_new_side_shoot, has_only_shed, has_opened,
  has_same_shoots, is_dead_twig, is_older, keeps_shoots,
}
import ./buds
import ./calendar { season_of }
import ./care { Care, Feed }
import ./layout { Layout }
import ./light { Light }
import ./sap { Flow }
import ./sprout { has_room, sprout }
import ./tree { Percent, Shoot, Tree, Wood, base, descends }
import ./wiring { has_aged_wire, unwind_set_wires }

// A shoot with less light than this is in the shade.
const shade_line = 44

// A tip with less light than this keeps its leaves, but doesn't lengthen.
const lengthening_line = 60

// The tree one season later. The light, the holds and the leaves that count are those it has now.
pub fn grown(tree: Tree, care: Care) -> Tree {
  spec season = season_of(tree.season + 1)
  spec daylight = Light(tree, Layout(tree), care.sun)
  spec due = buds.waking(tree, daylight)
  claim result.season == tree.season + 1 and result.species == tree.species
  claim result.has_grown_from(tree)

  // In spring and summer, side shoots come from just those buds that are due to wake.
  claim if season.is_growing() {
    every id: Int { has_new_side_shoot(tree, result, id) == due.has(id) }
  }

  // A bud is used up when it wakes, and is lost in no other way. Only winter can bring one back.
  claim every id, was in tree.shoots {
    if (was.has_bud or season != :winter) and result.shoots.get(id) is some(shoot) {
      shoot.has_bud == (was.has_bud and not (season.is_growing() and due.has(id)))
    }
  }

  // In spring and summer, the tips that have 60% light and room to grow move on to new shoots. Any
  // other stays where it is, and goes on holding back the buds behind it.
  claim if season.is_growing() {
    every id, was in tree.shoots {
      moves_on = was.has_tip and daylight.at(id) >= 60 and has_room(result, Layout(tree).pose(id))
      has_new_leader(tree, result, id) == moves_on
        and result.shoot(id).has_tip == (was.has_tip and not moves_on)
    }
  }

  // Each new shoot has a tip, and in autumn and winter nothing sprouts and no tip moves.
  claim every id, shoot in result.shoots {
    if tree.shoots.get(id) is some(was) {
      season.is_growing() or shoot.has_tip == was.has_tip
    } else {
      shoot.has_tip and id >= tree.next_id
    }
  }

  claim if not season.is_growing() {
    every id, _ in result.shoots { tree.shoots.has(id) }
  }

  // What stays never thins, moves or loses a scar.
  claim every id, was in tree.shoots {
    if result.shoots.get(id) is some(shoot) { is_older(shoot, was) }
  }

  // In autumn, wood thickens according to the number of leafy shoots that it feeds.
  claim if season == :autumn {
    every id, was in tree.shoots {
      result.shoot(id).wood == was.wood + wood_gained(was.wood, leaves_fed(tree).at(id), care.feed)
    }
  }

  // All the wood behind a leaf thickens then, and no other wood ever does.
  claim every id, was in tree.shoots {
    if result.shoots.get(id) is some(shoot) {
      (shoot.wood > was.wood) == (season == :autumn and feeds_leaves(tree, id))
    }
  }

  // In every season, shade weakens a shoot and light restores it.
  claim every id, was in tree.shoots {
    if result.shoots.get(id) is some(shoot) {
      shoot.vigor == vigor_after(was.vigor, daylight.at(id))
        and has_felt(was.vigor, shoot.vigor, daylight.at(id))
    }
  }

  // Only spent, unscarred wood falls, and only in winter, which leaves no dead twig on the tree.
  claim every id, was in tree.shoots {
    if not result.shoots.has(id) {
      season == :winter and vigor_after(was.vigor, daylight.at(id)) == 0 and was.scars.is_empty()
    }
  }

  claim if season == :winter {
    every id, _ in result.shoots { not is_dead_twig(result, id) }
  }

  // A wire stays on for exactly a year, and wood is only marked as one comes off.
  claim every id, was in tree.shoots {
    if result.shoots.get(id) is some(shoot) { has_aged_wire(was, shoot, result.season) }
  }

  // A keeper never loses a shoot that has enough light, or one that was in good health.
  claim every id, was in tree.shoots {
    if daylight.at(id) >= 44 or was.vigor > 52 { result.shoots.has(id) }
  }

  layout = Layout(tree)
  light = Light(tree, layout, care.sun)
  var next = copy tree
  next.season += 1
  feel_light(edit next, light)
  spec felt = next
  prove every id, was in tree.shoots {
    felt.shoots.get(id) == Shoot { ..was, vigor: vigor_after(was.vigor, daylight.at(id)) }
  }

  match season_of(next.season) {
    :spring | :summer => put_out_shoots(edit next, buds.waking(tree, light), light, layout, care)
    :autumn => thicken(edit next, leaves_fed(tree), care.feed)
    :winter => shed_dead_twigs(edit next)
  }

  spec worked = next
  prove every id, was in tree.shoots {
    if worked.shoots.get(id) is some(shoot) {
      is_older(shoot, was)
        and shoot.vigor == felt.shoot(id).vigor
        and shoot.wire == was.wire
        and shoot.has_wire_marks == was.has_wire_marks
    } else {
      season == :winter and felt.shoot(id).vigor == 0 and was.scars.is_empty()
    }
  } by {
    prove felt.shoots.has(id)
    cases season
  }

  prove every id, was in tree.shoots {
    if worked.shoots.get(id) is some(shoot) {
      if season == :autumn {
        shoot.wood == was.wood + wood_gained(was.wood, leaves_fed(tree).at(id), care.feed)
          and (shoot.wood > was.wood) == feeds_leaves(tree, id)
      } else {
        shoot.wood == was.wood
      }
    }
  }

  unwind_set_wires(edit next)
  prove every id: Int { next.shoots.has(id) == worked.shoots.has(id) }
  prove every id, shoot in next.shoots {
    was = worked.shoot(id)
    shoot == Shoot { ..was, wire: shoot.wire, has_wire_marks: shoot.has_wire_marks }
      and is_older(shoot, was)
      and has_aged_wire(was, shoot, next.season)
  }

  next
}

// Under 44% of full light always weakens a shoot, and any more always strengthens it.
spec fn has_felt(before: Int, after: Int, light: Int) -> Bool {
  if light < 44 { after < before or after == 0 } else { after > before or after == 100 }
}

fn vigor_after(vigor: Percent, light: Percent) -> Percent {
  claim has_felt(vigor, result, light)

  if light < shade_line { max(vigor - 8 - (shade_line - light), 0) } else { min(vigor + 10, 100) }
}

fn feel_light(edit tree: Tree, light: Light) {
  claim has_same_shoots(old tree, tree)
  claim every id, was in old tree.shoots {
    tree.shoot(id) == Shoot { ..was, vigor: vigor_after(was.vigor, light.at(id)) }
  }

  tree.revise((id, shoot) => Shoot { ..shoot, vigor: vigor_after(shoot.vigor, light.at(id)) })
}

fn put_out_shoots(edit tree: Tree, waking: [Int], light: Light, layout: Layout, care: Care) {
  spec before = old tree
  claim keeps_shoots(before, tree)
  claim every id: Int { has_new_side_shoot(before, tree, id) == waking.has(id) }
  claim every id, was in before.shoots {
    has_new_leader(before, tree, id) == (was.has_tip and can_lengthen(before, id, light, layout))
  }

  claim every id, was in before.shoots {
    tree.shoot(id) == Shoot {
      ..was,
      has_tip: was.has_tip and not can_lengthen(before, id, light, layout),
      has_bud: was.has_bud and not waking.has(id),
    }
  }

  claim every id, shoot in tree.shoots { before.shoots.has(id) or shoot.has_tip }

  tips = tree.ids().filter(id => tree.shoot(id).has_tip and can_lengthen(tree, id, light, layout))
  prove every id, was in before.shoots {
    tips.has(id) == (was.has_tip and can_lengthen(before, id, light, layout))
  }

  lengthen_tips(edit tree, tips, layout, care)
  spec lengthened = tree
  open_buds(edit tree, waking, layout, care)
  proof both_have_sprouted(before, lengthened, tree, tips, waking)
}

fn can_lengthen(tree: Tree, tip: Int, light: Light, layout: Layout) -> Bool {
  light.at(tip) >= lengthening_line and has_room(tree, layout.pose(tip))
}

fn lengthen_tips(edit tree: Tree, tips: [Int], layout: Layout, care: Care) {
  proved require every id in tips { tree.shoots.has(id) }
  claim has_lengthened(old tree, tree, tips)

  for i, id in tips {
    invariant has_lengthened(old tree, tree, tips[..i])

    tree.attach(sprout(tree, id, layout.pose(id), care, false))
    tree.put(id, Shoot { ..tree.shoot(id), has_tip: false })
  }
}

fn open_buds(edit tree: Tree, waking: [Int], layout: Layout, care: Care) {
  claim has_opened(old tree, tree, waking)

  for i, id in waking {
    invariant has_opened(old tree, tree, waking[..i])

    tree.attach(sprout(tree, id, layout.pose(id), care, true))
    tree.put(id, Shoot { ..tree.shoot(id), has_bud: false })
  }
}

// The wood that a year's leaves add. The gain slows once there's plenty of wood for each leaf.
fn wood_gained(wood: Wood, leaves: Size, feed: Feed) -> Wood {
  claim (result > 0) == (leaves > 0)

  if leaves == 0 { return 0 }

  // On a thick trunk, the gain from a lone shoot would round down to nothing.
  max(2 * feed.growth * leaves * leaves / (leaves + 24 + wood / 500), 1)
}

fn leafy_shoots(tree: Tree) -> List<Int> {
  tree.shoots.keys().filter(id => tree.is_leafy(tree.shoot(id)))
}

// Whether a shoot, or any that descends from it, has a tip or is under two years old.
spec fn feeds_leaves(tree: Tree, id: Int) -> Bool {
  opaque

  any end, shoot in tree.shoots {
    descends(tree, end, id) and (shoot.has_tip or tree.season - shoot.born < 8)
  }
}

// How many leafy shoots each length of wood feeds.
fn leaves_fed(tree: Tree) -> Flow {
  claim every id: Int {
    result.at(id) == leafy_shoots(tree).count(leafy => descends(tree, leafy, id))
  }

  claim every id, _ in tree.shoots { (result.at(id) > 0) == feeds_leaves(tree, id) }

  Flow(tree, leafy_shoots(tree), [1])
}

fn thicken(edit tree: Tree, leaves: Flow, feed: Feed) {
  claim has_same_shoots(old tree, tree)
  claim every id, was in old tree.shoots {
    tree.shoot(id) == Shoot { ..was, wood: was.wood + wood_gained(was.wood, leaves.at(id), feed) }
  }

  tree.revise((id, shoot) => {
    Shoot { ..shoot, wood: shoot.wood + wood_gained(shoot.wood, leaves.at(id), feed) }
  })
}

spec fn bears_one_of(tree: Tree, joint: Int, ids: [Int]) -> Bool {
  any id in ids {
    id != base and tree.shoots.get(id) is some(shoot) and shoot.parent == joint
  }
}

// A spent shoot drops off, unless it bears one that stays. A stub that the shears left stays too,
// so that an old tree keeps its scars.
fn shed_dead_twigs(edit tree: Tree) {
  claim has_only_shed(old tree, tree)
  claim every id, _ in tree.shoots { not is_dead_twig(tree, id) }

  var is_bearing = Set<Int>()
  ids = tree.ids()
  for i, id in reverse ids {
    invariant has_only_shed(old tree, tree)
    invariant every joint in is_bearing { bears_one_of(tree, joint, ids[i..]) }
    invariant every done in ids[i..] {
      if done != base
          and tree.shoots.get(done) is some(it)
          and it.vigor == 0
          and it.scars.is_empty() {
        is_bearing.has(done)
      }
    }

    if id == base { continue }
    shoot = tree.shoot(id)
    if shoot.vigor > 0 or not shoot.scars.is_empty() or is_bearing.has(id) {
      is_bearing.add(shoot.parent)
    } else {
      tree.drop_twig(id)
    }
  }
}
