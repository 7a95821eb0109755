import json
import ./care { Feed, Sun }
import ./nursery { young_tree }
import ./samples { Chore, any_plan, maple, tended, tree_of }
import ./species { Species }
import ./wiring { most_bend }

fn reloaded(garden: Garden) -> Garden {
  json.try_decode<Garden>(json.encode(garden)) else panic("a saved garden didn't read back")
}

test "a preview comes true, even if the tree is saved and loaded every season" {
  var garden = Garden(young_tree(2))
  garden.care = Care { sun: each(Sun.all), feed: each(Feed.all) }
  plan = each(
    Plan {},
    Plan.cut(1),
    Plan.cut(16),
    Plan.wire(14, -30),
    Plan.cut(16).marked(14, :wire(-30)),
  )
  preview = garden.preview(plan)
  garden.carry_out(plan)
  for tree in preview {
    expect garden.tree == tree
    garden = reloaded(garden)
    garden.pass_seasons(1)
  }
}

test "saving and loading change nothing, not even the order in which buds wake" (
  chores: List<Chore>,
  care: Care,
) {
  var garden = Garden(tended(maple, chores))
  garden.care = care
  for hours in [0, 1] { _ = garden.arrive(Clock.now() + 1h * hours) }
  loaded = reloaded(garden)
  expect loaded == garden and loaded.tree.shoots.keys() == garden.tree.shoots.keys()
}

test "marks wait through seasons and saves, as far as their wood can still take them" (
  picks: List<(u8, i8?)>,
  care: Care,
  seasons: u8,
) {
  var garden = Garden(maple, care: care), unmarked = Garden(maple, care: care)
  plan = any_plan(maple, picks)
  for id, mark in plan.marks {
    if id != 0 { garden.mark(id, mark) }
  }

  garden = reloaded(garden)
  garden.pass_seasons(Int(seasons) % 13)
  unmarked.pass_seasons(Int(seasons) % 13)
  expect garden.tree == unmarked.tree and reloaded(garden) == garden
  left = plan.marks.keys().filter(id => id != 0 and garden.tree.shoots.has(id))
  expect garden.plan.marks.keys().sorted() == left.sorted()
  for id in left {
    var expected = copy plan.marks[id]
    while expected is :wire(degrees) and degrees.abs() > most_bend(garden.tree, id) / 5 * 5 {
      expected = :wire(if degrees > 0 { degrees - 1 } else { degrees + 1 })
    }

    expect garden.plan.marks[id] == expected
  }
}

test "a saved garden is refused if it has a mark on a branch that it doesn't have" {
  var garden = Garden(tree_of([0]))
  garden.mark(1, :cut)
  expect reloaded(garden) == garden
  expect json.try_decode<Garden>(json.encode(garden).replace(`[1,"cut"]`, `[2,"cut"]`)) is none
}

test "a tree of each species reads back as itself" {
  garden = Garden(young_tree(7, species: each(Species.all)))
  expect reloaded(garden) == garden
}

test "other care brings another future" {
  var garden = Garden(young_tree(2))
  preview = garden.preview(Plan {})
  garden.care = each(Care { sun: :left }, Care { feed: :rich })
  garden.pass_seasons(horizon)
  expect garden.tree != preview[horizon]
}
