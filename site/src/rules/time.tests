// These go through a garden, and come and go as the page does.
import ./garden { Garden }
import ./nursery { young_tree }
import ./samples { tree_of }

fn check_in(edit garden: Garden, now: Moment, is_staying: Bool) {
  garden.time.value = garden.time.value.checked_in(now, is_staying)
}

// The keeper comes, and leaves at once. Returns how many seasons that brings.
fn look_in(edit garden: Garden, now: Moment) -> Size {
  seasons = garden.arrive(now)
  check_in(edit garden, now, false)
  seasons
}

// How many seasons pass at each visit, if those are so many hours after some moment.
fn seasons_at(hours: [Int]) -> List<Int> {
  start = Clock.now()
  var garden = Garden(young_tree(2)), counts = List<Int>()
  for hour in hours { counts.push(look_in(edit garden, start + 1h * hour)) }
  expect garden.tree.season == young_tree(2).season + counts.sum()
  counts
}

test "a season passes every six hours, however often the keeper looks in" {
  expect seasons_at([0, 5, 6, 6, 10, 14, 18, 42]) == [0, 0, 1, 0, 0, 1, 1, 4]
}

test "a long absence brings three years, and the rest isn't owed" {
  expect seasons_at([0, 90000, 90001]) == [0, 12, 0]
}

test "a clock that was far ahead doesn't stop the seasons once it's put right" {
  expect seasons_at([90000, 0, 6]) == [0, 0, 1]
}

test "a clock that was a week behind brings no seasons when it's put right" {
  expect seasons_at([0, -168, 1, 6]) == [0, 0, 0, 1]
}

type Hours = Int where 0 <= it <= 40

// A visit comes so many real hours after the last, and the device's clock may be slow at it.
data Visit { after: Hours, is_slow: Bool }

test "however often the clock is set back and put right, no hour is counted twice" (
  visits: List<Visit>,
  slow_by: u8,
) {
  start = Clock.now()
  var garden = Garden(tree_of([])), real_hours = 0
  _ = look_in(edit garden, start)
  for visit in visits {
    real_hours += visit.after
    shown_hours = if visit.is_slow { real_hours - slow_by } else { real_hours }
    _ = look_in(edit garden, start + 1h * shown_hours)
    expect garden.tree.season <= real_hours / 6
  }
}

test "once a slow clock is put right, as many seasons have passed as with a good one" {
  expect seasons_at([0, 4, 5 - 168, 12 - 168, 17, 18]) == [0, 0, 0, 1, 1, 1]
}

test "a clock that's set back during a stay, and put right then or later, costs and brings nothing" {
  start = Clock.now()
  var garden = Garden(tree_of([]))
  for hour in [0, 4] { _ = garden.arrive(start + 1h * hour) }
  for hour in [30, 30 - 168] { check_in(edit garden, start + 1h * hour, true) }
  check_in(edit garden, start + 1h * each(40, 40 - 168), false)
  expect garden.arrive(start + 41h) == 0
  check_in(edit garden, start + 50h, false)
  expect garden.arrive(start + 51h) == 1
}

// The keeper is away for so many real hours and then stays for so many. The device's clock may be
// slow when they come, and from the start or the end of their stay.
data Stay { away: Hours, hours: Hours, is_slow: (Bool, Bool, Bool) }

fn clock_at(now: Moment, is_slow: Bool, hours: Int) -> Moment {
  if is_slow { now - 1h * hours } else { now }
}

test "with stays too, a clock that's set back and put right brings no more than the time away" (
  stays: List<Stay>,
  slow_by: u8,
) {
  var garden = Garden(tree_of([])), now = Clock.now(), hours_away = 0
  _ = look_in(edit garden, now)
  for stay in stays {
    (now, hours_away) = (now + 1h * stay.away, hours_away + stay.away)
    _ = garden.arrive(clock_at(now, stay.is_slow.0, slow_by))
    check_in(edit garden, clock_at(now, stay.is_slow.1, slow_by), true)
    for _ in 0..stay.hours * 1h.ms() / check_in_interval.ms() {
      now += check_in_interval
      check_in(edit garden, clock_at(now, stay.is_slow.1, slow_by), true)
    }

    check_in(edit garden, clock_at(now, stay.is_slow.2, slow_by), false)
    expect garden.tree.season <= hours_away / 6
  }
}
