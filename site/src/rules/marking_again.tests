import ./care { Care }
import ./garden { Garden }
import ./nursery { young_tree }
import ./samples { Chore, any_plan, forked, maple, tended }
import ./species { Species }
import ./wiring { most_bend }

fn shape_of(tree: Tree, plan: Plan) -> Keepsake { Keepsake(Garden(tree), Plan {}, plan, 1) }

test "a shape's marks join the keeper's, and take the place of those on the same branches" {
  var garden = Garden(forked())
  for (id, mark) in [(2, Mark.cut), (4, Mark.wire(-10))] { garden.mark(id, mark) }
  garden.mark_again(shape_of(forked(), Plan.cut(3).marked(4, :cut).marked(5, :wire(20))))
  expect garden.plan == Plan.cut(2).marked(3, :cut).marked(4, :cut)
}

test "only work that was passed up is marked again" {
  plan = each(Plan.cut(4), Plan.wire(4, 20), Plan.cut(2).marked(4, :cut))
  shape = shape_of(forked(), plan)
  expect marks_for(shape, forked()) == plan
  for other in [
    Keepsake(Garden(forked()), plan, Plan {}, 1),
    Keepsake { ..shape, road: :given_up },
    Keepsake { ..shape, origin: none },
  ] {
    expect PassedUp(other, forked()) == :no_work and marks_for(other, forked()) == Plan {}
  }
}

test "a bend isn't marked on a branch that has a wire on, which keeps its mark, until that's off" {
  var garden = Garden(maple)
  garden.carry_out(Plan.wire(18, -20))
  garden.mark(18, :cut)
  for mark in [Mark.cut, Mark.wire(30)] {
    garden.mark_again(shape_of(maple, Plan.wire(18, 30)))
    expect garden.plan.marks.values() == [mark]
    garden.pass_seasons(4)
  }
}

test "a shape marks nothing on another tree, though that has branches with the same ids" {
  shape = shape_of(maple, Plan.cut(14))
  (seed, species) = (each(u32(2), 3, 4), each(Species.all))
  var tree = young_tree(seed, species: species)
  tree.season = maple.season
  expect tree.is_branch(14)
  expect marks_for(shape, tree).marks.is_empty() == (seed != 2 or species != :maple)
}

// Everyone's first tree is the same, and it's planted again if the saved one can't be read.
test "nor on a twin that's younger, or has grown other shoots" {
  wait = Chore.wait(Care {})
  tree = tended(maple, [wait, wait, wait])
  shape = shape_of(tree, Plan.cut(14).marked(maple.next_id + 5, :cut))
  var twin = copy maple
  twin.cut(22)
  twin = tended(twin, List.filled(8, wait))
  expect twin.is_branch(maple.next_id + 5) and twin.next_id > tree.next_id
  expect [maple, twin, tree].map(it => marks_for(shape, it).marks.size) == [0, 0, 2]
}

test "whatever has happened to the tree since, marking again is marking by hand, even twice" (
  passed: List<(u8, i8?)>,
  chores: List<Chore>,
  held: List<(u8, i8?)>,
) {
  plan = any_plan(maple, passed)
  var garden = Garden(tended(maple, chores))
  for id, mark in any_plan(garden.tree, held).marks {
    if id != 0 { garden.mark(id, mark) }
  }

  var by_hand = copy garden
  for id in plan.cuts(maple) {
    if garden.tree.shoots.has(id) { by_hand.mark(id, :cut) }
  }

  for (id, degrees) in plan.bends(maple) {
    var bend = 0
    while bend != degrees and bend.abs() < most_bend(garden.tree, id) / 5 * 5 {
      bend += if degrees > 0 { 1 } else { -1 }
    }

    if bend != 0 { by_hand.mark(id, :wire(bend)) }
  }

  shape = shape_of(maple, plan)
  for _ in 0..2 {
    garden.mark_again(shape)
    expect garden == by_hand
  }
}

test "the keeper is told of each kind of mark that can't be made as it was" {
  plan = Plan.cut(16).marked(22, :wire(10)).marked(18, :wire(30)).marked(14, :wire(30))
  shape = shape_of(maple, plan.marked(2, :wire(-80)))
  expect shortfall_of(shape_of(maple, plan), maple) == []
  var garden = Garden(maple)
  garden.carry_out(Plan.cut(16).marked(22, :cut).marked(18, :wire(5)).marked(14, :wire(5)))
  expect shortfall_of(shape, garden.tree) == [
    "2 branches are no longer on your tree, and can’t be marked.",
    "2 branches have a wire on, and can’t be bent until it comes off.",
    "The wood has thickened, so a marked bend shrank from 80° to 10°.",
  ]
}
