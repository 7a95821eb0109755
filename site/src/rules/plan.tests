import ./samples { Chore, any_plan, any_tree, forked, maple, tended, tree_of }
import ./wiring { bend }
import ./work { worked }

test "a mark on wood that another cuts off is idle, and leaves no scar" {
  plan = Plan.cut(5).marked(4, :cut).marked(3, :wire(10)).marked(2, :cut)
  expect [2, 3, 4, 5].map(id => plan.is_idle(forked(), id)) == [false, true, false, true]
  expect plan.cuts(forked()) == [2, 4] and plan.wires(forked()) == []
  tree = worked(forked(), plan)
  expect tree.ids() == [0, 1] and tree.shoot(1).scars.map(it => it.turn) == [0, 60]
}

test "a new mark replaces a branch's old one" {
  expect Plan.cut(4).marked(4, :wire(20)) == Plan.wire(4, 20)
}

test "an inner wire stops short of an outer one, whichever was marked first" {
  plan = each(Plan.wire(1, -20).marked(3, :wire(40)), Plan.wire(3, 40).marked(1, :wire(-20)))
  tree = worked(tree_of([0, 1, 2, 3, 4, 5, 6]), plan)
  expect tree.ids().map(id => tree.shoot(id).turn) == [0, -10, -10, 10, 10, 10, 10, 0]
}

test "a wire follows the branch that a cut leaves" {
  tree = worked(forked(), Plan.wire(1, 30).marked(2, :cut))
  expect tree.ids().map(id => (id, tree.shoot(id).turn)) == [(0, 0), (1, 10), (4, 70), (5, 10)]
}

test "the keeper is told of every mark that went or shrank, and of no other" {
  plan = Plan.cut(1).marked(2, :wire(80)).marked(3, :wire(-85)).marked(4, :wire(90))
  expect plan.news_since(plan) == []
  was = plan.marked(8, :cut).marked(9, :wire(5))
  expect was.fitted_to(forked()).news_since(was) == [
    "2 marked twigs have fallen, and their marks went with them.",
    "The wood has thickened, so 2 marked bends shrank.",
  ]
}

fn depth_of(tree: Tree, id: Int) -> Int { tree.ids().count(branch => tree.is_within(id, branch)) }

// This goes by depth, and finds a mark idle by its wood's being gone when its turn comes.
fn worked_by_hand(whole: Tree, plan: Plan) -> Tree {
  var tree = copy whole
  inner_first = plan.marks.keys().sorted_by(id => (depth_of(whole, id), id))
  for id in inner_first {
    if plan.marks[id] == :cut { tree.cut(id) }
  }

  for id in reverse inner_first {
    if plan.marks[id] is :wire(degrees) { bend(edit tree, id, degrees) }
  }

  tree
}

test "a plan does what its marks would by hand, in whatever order they were made" (
  parents: List<u8>,
  chores: List<Chore>,
  picks: List<(u8, i8?)>,
  is_small: Bool,
) {
  tree = tended(if is_small { any_tree(parents) } else { maple }, chores)
  plan = any_plan(tree, picks)
  expect worked(tree, plan) == worked_by_hand(tree, plan)
  var backward = Plan {}
  for id in reverse plan.marks.keys() { backward = backward.marked(id, plan.marks[id]) }
  expect json.encode(worked(tree, backward)) == json.encode(worked(tree, plan))
}
