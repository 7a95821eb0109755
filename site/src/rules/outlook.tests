import ./buds { waking }
import ./calendar { season_of }
import ./care { Care }
import ./future { forecast }
import ./plan { Plan }
import ./samples { Chore, forked, maple, tended, tree_of }

test "an outlook has only the buds on today's wood, from the season when each wakes" {
  // The tip holds every bud but the lowest, until it's cut off.
  left = forecast(tree_of([0, 1]), Plan {}, Care {})
  cut = forecast(tree_of([0, 1]), Plan.cut(2), Care {})
  expect Outlook(cut, 0).woken.is_empty()
  expect Outlook(left, 1).woken.keys() == [0]
  expect Outlook(cut, 12).woken.map((id, season) => (id, season)) == [(0, 1), (1, 1)]
  expect Outlook(cut, 1).woken_only_here(Outlook(left, 1)) == [1]
  expect Outlook(left, 1).woken_only_here(Outlook(cut, 1)) == []
}

test "a side branch that's already there isn't counted as waking" {
  expect not Outlook(forecast(forked(), Plan {}, Care {}), 12).woken.has(1)
}

test "the buds that an outlook lights are those of today's that then wake, each when it first does" (
  chores: List<Chore>,
  care: Care,
  ahead: u8,
) {
  today = tended(maple, chores)
  (trees, seasons) = (forecast(today, Plan {}, care), Int(ahead) % 13)
  var expected = Map<Int, Size>()
  for tree in trees[..seasons] {
    if not season_of(tree.season + 1).is_growing() { continue }
    for id in waking(tree, Light(tree, Layout(tree), care.sun)) {
      if today.shoots.has(id) and not expected.has(id) { expected[id] = tree.season + 1 }
    }
  }

  outlook = Outlook(trees, seasons)
  expect outlook.woken == expected and outlook.tree == trees[seasons]
}

test "losses add up from season to season" {
  var trees: List<Tree> = [forked(), forked(), forked()]
  trees[1].drop_twig(5)
  trees[2].drop_twig(5)
  trees[2].drop_twig(4)
  trees[2].drop_twig(3)
  expect [0, 1, 2].map(n => Outlook(trees, n).lost) == [0, 1, 3]
}

test "a stump tells how the cut changes its light and its hold" {
  tree = tree_of([0, 1])
  stump = Stump(tree, 2, forecast(tree, Plan.cut(2), Care {}), :overhead)
  expect stump.before == Reading { light: 95, hold: 62 }
  expect stump.after == Reading { light: 100, hold: 0 }
  expect stump.shoots_removed == 1 and stump.waking == Waking { season: 1, reading: stump.after }
}

test "a stump tells how many shoots go, and the season when its bud then really wakes, if it does" {
  tree = tended(maple, [:cut(40), :cut(90), :cut(120)])
  var waits = Set<Int?>()
  for branch in tree.ids()[1..] {
    joint = tree.shoot(branch).parent
    trees = forecast(tree, Plan.cut(branch), Care {})
    first = trees.first_where(it => it.children(joint).any(id => id >= tree.next_id))
    stump = Stump(tree, branch, trees, :overhead)
    expect stump.waking?.season == first?.season
    if stump.waking is some(it) { expect it.reading.light >= it.reading.hold + 40 }
    expect stump.shoots_removed == tree.ids().count(id => tree.is_within(id, branch))
    waits.add(first.map(it => it.season - tree.season))
  }

  // Some wake in the first spring, some only in a later year, and some never.
  expect waits.has(2) and waits.has(none) and waits.any(it => (it else 0) > 4)
}
