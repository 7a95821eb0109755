// Which of the keeper's hours count toward a season. Only those spent away from the page do.
import json { Json }
import ./future { horizon }

// How much of the keeper's time away makes one of the tree's seasons.
const season_length = 6h

// How often the time is saved while the keeper is at the page, in case it never hears them leave.
pub const check_in_interval = 5m

// A keeper who's still there has checked in by now, even if the timer was late.
const check_in_deadline = check_in_interval + 10s

type PartSeasonMs = Int where 0 <= it < season_length.ms()

// How things stood when the clock was last read.
pub type Time {
  // That reading, less `left_over_ms`, which is how browsers have it saved. Only `Time.read_at` and
  // `ms_since_read` need to know that.
  counted_until: Moment? = none,
  // How far the clock has been set back. If it's put right, this much wasn't time passing.
  set_back_ms: Size = 0,
  // The time away that didn't make a whole season.
  left_over_ms: PartSeasonMs = 0,
  // Whether the keeper was staying at the page.
  pub readonly is_attended: Bool = false,
}

pub Time is Json

// The clock has yet to be read.
pub fn Time.new() -> Time { Time {} }

fn Time.read_at(
  now: Moment,
  set_back_ms: Size,
  left_over_ms: PartSeasonMs,
  is_attended: Bool,
) -> Time {
  counted_until = now - Duration.from_ms(left_over_ms)
  Time { counted_until, set_back_ms, left_over_ms, is_attended }
}

// How long it is since the clock was last read, which is negative if it has been set back.
fn Time.ms_since_read(self, now: Moment) -> Int? {
  @counted_until.map(until => now.ms() - until.ms() - @left_over_ms)
}

// That, and the time that was left over.
fn Time.uncounted_ms(self, now: Moment) -> Int {
  @ms_since_read(now).map(gap_ms => gap_ms + @left_over_ms) else 0
}

// How much of a jump of the clock was really time passing, and how far it's set back afterward.
data Jump { passed_ms: Int, set_back_ms: Size }

// A clock that was set back is taken to have been put right once it jumps forward by as much. Until
// then the seasons go on, since it may be the earlier reading that was wrong.
fn Time.jump_of(self, jump_ms: Int) -> Jump {
  if jump_ms < 0 {
    Jump { passed_ms: 0, set_back_ms: @set_back_ms - jump_ms }
  } else if jump_ms < @set_back_ms {
    Jump { passed_ms: jump_ms, set_back_ms: @set_back_ms }
  } else {
    Jump { passed_ms: jump_ms - @set_back_ms, set_back_ms: 0 }
  }
}

// All that's waiting to be counted. There's nothing until the clock has first been read.
spec fn ms_to_count(time: Time, now: Moment) -> Int {
  if time.ms_since_read(now) is some(gap_ms) { time.left_over_ms + gap_ms } else { 0 }
}

// A setback is added to any others, and they're all forgotten at a jump forward that's as large.
spec fn set_back_after(time: Time, jump_ms: Int) -> Int {
  if jump_ms >= time.set_back_ms { 0 } else { time.set_back_ms - min(jump_ms, 0) }
}

// Sums on a Moment stop at the start of its range, in about 16,000 BC. No clock is that slow.
spec fn is_in_range(now: Moment) -> Bool { now - season_length + season_length == now }

// The keeper has been at the page until now, and may be staying.
pub fn Time.checked_in(self, now: Moment, is_staying: Bool) -> Time {
  // However long they stayed, the hours left over are kept, and the next absence starts from now.
  claim result.left_over_ms == @left_over_ms and result.is_attended == is_staying
  claim if is_in_range(now) { result.ms_since_read(now) == 0 }

  // A clock may be set back or put right while they're here.
  claim result.set_back_ms == set_back_after(self, @ms_since_read(now) else 0)

  jump = @jump_of(@ms_since_read(now) else 0)
  Time.read_at(now, jump.set_back_ms, @left_over_ms, is_staying)
}

// A tree only grows for the time since it was planted, but a slow clock is still remembered.
pub fn Time.restarted(self, now: Moment) -> Time {
  claim result.ms_since_read(now) == 0 and result.left_over_ms == 0
  claim result.is_attended == @is_attended
  claim result.set_back_ms == set_back_after(self, ms_to_count(self, now))

  Time.read_at(now, @jump_of(@uncounted_ms(now)).set_back_ms, 0, @is_attended)
}

pub data Arrival { seasons: Size, time: Time }

// The keeper has come to one of the page's tabs.
pub fn Time.arrival(self, now: Moment) -> Arrival {
  spec after = result.time
  claim after.is_attended and after.ms_since_read(now) == 0

  // They were away since the last check-in, unless they were staying and the next isn't overdue.
  // Each whole six hours brings a season, and the hours that are left over count toward the next.
  claim if @is_attended and @ms_since_read(now) is some(gap) and 0 <= gap < 310s.ms() {
    result.seasons == 0 and after == @checked_in(now, true)
  } else {
    all_ms = ms_to_count(self, now)
    owed_ms = max(all_ms, 0) - if all_ms >= @set_back_ms { @set_back_ms } else { 0 }
    result.seasons == min(owed_ms / 6h.ms(), 12)
      and after.left_over_ms == owed_ms % 6h.ms()
      and after.set_back_ms == set_back_after(self, all_ms)
  }

  // Whatever the clock has done, no time from before that check-in is added to what was left over.
  spec gap_ms = @ms_since_read(now) else 0
  spec added_ms = result.seasons * 6h.ms() + after.left_over_ms - @left_over_ms
  claim added_ms <= max(gap_ms, 0)

  // A clock that has been set back isn't forgotten, so those hours can't be counted again.
  claim added_ms <= gap_ms + after.set_back_ms - @set_back_ms

  // One tab may hear that they've come before another has saved that they've gone.
  if @is_attended and @ms_since_read(now) is some(gap) and 0 <= gap < check_in_deadline.ms() {
    return Arrival { seasons: 0, time: @checked_in(now, true) }
  }

  // Hours that don't make a whole season are kept, so that frequent visits don't stop the clock.
  jump = @jump_of(@uncounted_ms(now))
  Arrival {
    seasons: min(jump.passed_ms / season_length.ms(), horizon),
    time: Time.read_at(now, jump.set_back_ms, jump.passed_ms % season_length.ms(), true),
  }
}
