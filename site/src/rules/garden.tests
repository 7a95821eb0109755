import json
import ./care { Feed, Sun }
import ./nursery { young_tree }
import ./samples { Chore, any_plan, maple, tended, tree_of }
import ./species { Species }
import ./wiring { most_bend }

fn reloaded(garden: Garden) -> Garden {
  json.try_decode<Garden>(json.encode(garden)) else panic("a saved garden didn't read back")
}

test "a preview comes true, even if the tree is saved and loaded every season" {
  var garden = Garden(young_tree(2))
  garden.care = Care { sun: each(Sun.all), feed: each(Feed.all) }
  plan = each(
    Plan {},
    Plan.cut(1),
    Plan.cut(16),
    Plan.wire(14, -30),
    Plan.cut(16).marked(14, :wire(-30)),
  )
  preview = garden.preview(plan)
  garden.carry_out(plan)
  for tree in preview {
    expect garden.tree == tree
    garden = reloaded(garden)
    garden.pass_seasons(1)
  }
}

test "saving and loading change nothing, not even the order in which buds wake" (
  chores: List<Chore>,
  care: Care,
) {
  var garden = Garden(tended(maple, chores))
  garden.care = care
  for hours in [0, 1] { _ = garden.arrive(Clock.now() + 1h * hours) }
  loaded = reloaded(garden)
  expect loaded == garden and loaded.tree.shoots.keys() == garden.tree.shoots.keys()
}

test "marks wait through seasons and saves, as far as their wood can still take them" (
  picks: List<(u8, i8?)>,
  care: Care,
  seasons: u8,
) {
  var garden = Garden(maple, care: care), unmarked = Garden(maple, care: care)
  plan = any_plan(maple, picks)
  for id, mark in plan.marks {
    if id != 0 { garden.mark(id, mark) }
  }

  garden = reloaded(garden)
  garden.pass_seasons(Int(seasons) % 13)
  unmarked.pass_seasons(Int(seasons) % 13)
  expect garden.tree == unmarked.tree and reloaded(garden) == garden
  left = plan.marks.keys().filter(id => id != 0 and garden.tree.shoots.has(id))
  expect garden.plan.marks.keys().sorted() == left.sorted()
  for id in left {
    var expected = copy plan.marks[id]
    while expected is :wire(degrees) and degrees.abs() > most_bend(garden.tree, id) / 5 * 5 {
      expected = :wire(if degrees > 0 { degrees - 1 } else { degrees + 1 })
    }

    expect garden.plan.marks[id] == expected
  }
}

test "a saved garden is refused if it has a mark on a branch that it doesn't have" {
  var garden = Garden(tree_of([0]))
  garden.mark(1, :cut)
  expect reloaded(garden) == garden
  expect json.try_decode<Garden>(json.encode(garden).replace(`[1,"cut"]`, `[2,"cut"]`)) is none
}

test "a tree of each species reads back as itself" {
  garden = Garden(young_tree(7, species: each(Species.all)))
  expect reloaded(garden) == garden
}

test "other care brings another future" {
  var garden = Garden(young_tree(2))
  preview = garden.preview(Plan {})
  garden.care = each(Care { sun: :left }, Care { feed: :rich })
  garden.pass_seasons(horizon)
  expect garden.tree != preview[horizon]
}

// How many seasons pass at each visit, if those are so many hours after some moment.
fn seasons_at(hours: [Int]) -> List<Int> {
  start = Clock.now()
  var garden = Garden(young_tree(2)), counts = List<Int>()
  for hour in hours { counts.push(garden.come_back(start + 1h * hour)) }
  expect garden.tree.season == young_tree(2).season + counts.sum()
  counts
}

test "a season passes every six hours, however often the keeper looks in" {
  expect seasons_at([0, 5, 6, 6, 10, 14, 18, 42]) == [0, 0, 1, 0, 0, 1, 1, 4]
}

test "a long absence brings three years, and the rest isn't owed" {
  expect seasons_at([0, 90000, 90001]) == [0, 12, 0]
}

test "a clock that was far ahead doesn't stop the seasons once it's put right" {
  expect seasons_at([90000, 0, 6]) == [0, 0, 1]
}

test "a clock that was a week behind brings no seasons when it's put right" {
  expect seasons_at([0, -168, 1, 6]) == [0, 0, 0, 1]
}

type Hours = Int where 0 <= it <= 40

// A visit comes so many real hours after the last, and the device's clock may be slow at it.
data Visit { after: Hours, is_slow: Bool }

test "however often the clock is set back and put right, no hour is counted twice" (
  visits: List<Visit>,
  slow_by: u8,
) {
  start = Clock.now()
  var garden = Garden(tree_of([])), real_hours = 0
  _ = garden.come_back(start)
  for visit in visits {
    real_hours += visit.after
    shown_hours = if visit.is_slow { real_hours - slow_by } else { real_hours }
    _ = garden.come_back(start + 1h * shown_hours)
    expect garden.tree.season <= real_hours / 6
  }
}

test "once a slow clock is put right, as many seasons have passed as with a good one" {
  expect seasons_at([0, 4, 5 - 168, 12 - 168, 17, 18]) == [0, 0, 0, 1, 1, 1]
}

test "a clock that's set back during a stay, and put right then or later, costs and brings nothing" {
  start = Clock.now()
  var garden = Garden(tree_of([]))
  for hour in [0, 4] { _ = garden.arrive(start + 1h * hour) }
  for hour in [30, 30 - 168] { garden.check_in(start + 1h * hour, true) }
  garden.check_in(start + 1h * each(40, 40 - 168), false)
  expect garden.arrive(start + 41h) == 0
  garden.check_in(start + 50h, false)
  expect garden.arrive(start + 51h) == 1
}

// The keeper is away for so many real hours and then stays for so many. The device's clock may be
// slow when they come, and from the start or the end of their stay.
data Stay { away: Hours, hours: Hours, is_slow: (Bool, Bool, Bool) }

fn clock_at(now: Moment, is_slow: Bool, hours: Int) -> Moment {
  if is_slow { now - 1h * hours } else { now }
}

test "with stays too, a clock that's set back and put right brings no more than the time away" (
  stays: List<Stay>,
  slow_by: u8,
) {
  var garden = Garden(tree_of([])), now = Clock.now(), hours_away = 0
  _ = garden.arrive(now)
  garden.check_in(now, false)
  for stay in stays {
    (now, hours_away) = (now + 1h * stay.away, hours_away + stay.away)
    _ = garden.arrive(clock_at(now, stay.is_slow.0, slow_by))
    garden.check_in(clock_at(now, stay.is_slow.1, slow_by), true)
    for _ in 0..stay.hours * 1h.ms() / check_in_interval.ms() {
      now += check_in_interval
      garden.check_in(clock_at(now, stay.is_slow.1, slow_by), true)
    }

    garden.check_in(clock_at(now, stay.is_slow.2, slow_by), false)
    expect garden.tree.season <= hours_away / 6
  }
}
