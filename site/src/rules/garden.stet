// The real tree, and all that can happen to it.
import json { Json }
import ./care { Care }
import ./future { aged, forecast, horizon }
import ./growth { grown }
import ./keepsake { Keepsake }
import ./plan { Mark, Plan, is_fitted_from }
import ./tree { Tree }
import ./work { worked }

// How much of the keeper's time away makes one of the tree's seasons.
pub const season_length = 6h

// How often the time is saved while the keeper is at the page, in case it never hears them leave.
pub const check_in_interval = 5m

// A keeper who's still there has checked in by now, even if the timer was late.
const check_in_deadline = check_in_interval + 10s

type PartSeasonMs = Int where 0 <= it < season_length.ms()

pub type Garden {
  pub readonly tree: Tree,
  pub care: Care,
  // The work that's marked, and waiting to be carried out.
  pub readonly plan: Plan = Plan {},
  // The time before this has been turned into seasons or spent at the page, by the clock as it last
  // read. It's `left_over_ms` before that reading.
  counted_until: Moment? = none,
  // How far that clock has been set back. If it's put right, this much wasn't time passing.
  set_back_ms: Size = 0,
  // The time away that didn't make a whole season.
  left_over_ms: PartSeasonMs = 0,
  // Whether the keeper was staying at the page when the clock was last read.
  pub readonly is_attended: Bool = false,
  // The number of the last piece of work that it includes, which saves.stet gives it.
  pub work_number: Size? = none,
}
  // However many seasons pass, wood that has scars stays on the tree, and so do they.
  claim every method except [replant, carry_out] { keeps_scarred_wood(old @tree, @tree) }

  // Until it's replanted, it's known for the same tree, so its shapes can be marked again.
  claim every method except [replant] { @tree.has_grown_from(old @tree) }

  // No mark outlasts its branch.
  claim every id, _ in @plan.marks { @tree.is_branch(id) }

pub Garden is Json

spec fn keeps_scarred_wood(before: Tree, after: Tree) -> Bool {
  every id, was in before.shoots {
    was.scars.is_empty() or after.shoots.get(id)?.scars == was.scars
  }
}

pub fn Garden.new(take tree: Tree, care: Care = Care {}) -> Garden { Garden { tree, care } }

// All that a preview depends on.
pub fn Garden.without_time(self) -> Garden { Garden { tree: @tree, care: @care, plan: @plan } }

// A garden's time, so that it can be saved without the tree.
pub type Time {
  counted_until: Moment?,
  set_back_ms: Size,
  left_over_ms: PartSeasonMs,
  is_attended: Bool,
}

pub Time is Json

pub fn Garden.time(self) -> Time {
  Time {
    counted_until: @counted_until,
    set_back_ms: @set_back_ms,
    left_over_ms: @left_over_ms,
    is_attended: @is_attended,
  }
}

pub fn Garden.set_time(edit self, time: Time) {
  claim identical(@tree, old @tree) and @care == old @care and identical(@plan, old @plan)
  claim @time() == time and @work_number == old @work_number

  @counted_until = time.counted_until
  @set_back_ms = time.set_back_ms
  @left_over_ms = time.left_over_ms
  @is_attended = time.is_attended
}

pub fn Garden.mark(edit self, branch: Int, mark: Mark) {
  require @tree.is_branch(branch)
  claim identical(self, Garden { ..old self, plan: @plan })
  claim every id: Int {
    @plan.marks.get(id) == if id == branch { some(mark) } else { (old @plan).marks.get(id) }
  }

  @plan = @plan.marked(branch, mark)
}

// Marks the work that a shape passed up, a branch at a time, as its keeper would. What's put back
// depends only on the tree, which this leaves alone, so a second call changes nothing.
pub fn Garden.mark_again(edit self, shape: Keepsake) {
  claim identical(self, Garden { ..old self, plan: @plan })
  claim every id: Int {
    put_back = shape.marks_for(@tree).marks.get(id)
    @plan.marks.get(id) == if put_back is none { (old @plan).marks.get(id) } else { put_back }
  }

  again = shape.marks_for(@tree)
  for branch, mark in again.marks { @mark(branch, mark) }
}

pub fn Garden.unmark(edit self, branch: Int) {
  claim identical(self, Garden { ..old self, plan: @plan })
  claim every id: Int {
    @plan.marks.get(id) == if id == branch { none } else { (old @plan).marks.get(id) }
  }

  @plan.marks.swap_remove(branch)
}

pub fn Garden.clear_marks(edit self) {
  claim identical(self, Garden { ..old self, plan: @plan }) and @plan.marks.is_empty()

  @plan = Plan {}
}

pub fn Garden.replant(edit self, take tree: Tree, now: Moment) {
  claim identical(@tree, old tree) and @care == old @care and @plan.marks.is_empty()

  // A tree only grows for the time since it was planted, and a slow clock is still remembered.
  claim @counted_until == now and @left_over_ms == 0
  claim if old @counted_until is some(since) {
    now.ms() + @set_back_ms >= since.ms() + old @set_back_ms
      and @set_back_ms <= old @set_back_ms + max(since.ms() - now.ms(), 0)
  }

  @clear_marks()
  @tree = tree
  @left_over_ms = 0
  _ = @count_up_to(now)
}

// The claims on the next three functions add up to a promise: carry out a plan and let n seasons
// pass, and the tree is the one at n in the plan's preview.

// This only reads the garden, so it can't change the tree.
pub fn Garden.preview(self, plan: Plan) -> List<Tree> {
  claim result.size == 1 + 3 * 4  // Today, and each season of three years.
  claim every n in 0..=horizon { identical(result[n], aged(worked(@tree, plan), @care, n)) }

  forecast(@tree, plan, @care)
}

pub fn Garden.carry_out(edit self, plan: Plan) {
  claim identical(self, Garden { ..old self, tree: worked(old @tree, plan), plan: @plan })
  claim @plan.marks.is_empty()

  @clear_marks()
  @tree = worked(@tree, plan)
}

pub fn Garden.pass_seasons(edit self, count: Size) {
  claim identical(self, Garden { ..old self, tree: aged(old @tree, old @care, count), plan: @plan })
  claim is_fitted_from(old @plan, @plan, @tree)

  var tree = copy @tree
  for season in 0..count {
    invariant identical(tree, aged(@tree, @care, season))

    tree = grown(tree, @care)
  }

  @plan = @plan.fitted_to(tree)
  @tree = tree
}

// How long it is since the clock was last read, which is negative if it has been set back.
fn Garden.ms_since_seen(self, now: Moment) -> Int? {
  since = try @counted_until
  now.ms() - since.ms() - @left_over_ms
}

// Sums on a Moment stop at the start of its range, in about 16,000 BC. No clock is that slow.
spec fn is_in_range(now: Moment) -> Bool { now - season_length + season_length == now }

// Notes that the keeper has been at the page until now, and whether they're staying.
pub fn Garden.check_in(edit self, now: Moment, is_staying: Bool) {
  claim identical(@tree, old @tree) and @care == old @care and @is_attended == is_staying
  claim identical(@plan, old @plan)

  // However long they stayed, the hours left over are kept, and the next absence starts from now.
  claim @left_over_ms == old @left_over_ms
  claim if is_in_range(now) { @ms_since_seen(now) == 0 }

  // A clock may be set back or put right while they're here.
  spec jump_ms = (old self).ms_since_seen(now) else 0
  claim if is_in_range(now) {
    @set_back_ms == if jump_ms >= old @set_back_ms { 0 } else { old @set_back_ms - min(jump_ms, 0) }
  }

  _ = @count_up_to(now - Duration.from_ms(@left_over_ms))
  @is_attended = is_staying
}

// The keeper has come to one of the page's tabs. Returns how many seasons that brings.
pub fn Garden.arrive(edit self, now: Moment) -> Size {
  claim identical(@tree, aged(old @tree, old @care, result)) and @care == old @care
  claim is_fitted_from(old @plan, @plan, @tree) or (result == 0 and identical(@plan, old @plan))
  claim @is_attended and if is_in_range(now) { @ms_since_seen(now) == 0 }
  claim @work_number == old @work_number

  // They were away since the last check-in, unless they were staying and the next isn't overdue.
  spec gap_ms = (old self).ms_since_seen(now) else 0
  claim if old @is_attended and 0 <= gap_ms < 310s.ms() {
    result == 0 and (@left_over_ms == old @left_over_ms or old @counted_until is none)
  } else if gap_ms >= 0 and old @counted_until is not none {
    all_ms = old @left_over_ms + gap_ms
    owed_ms = all_ms - if all_ms >= old @set_back_ms { old @set_back_ms } else { 0 }
    result == min(owed_ms / 6h.ms(), 12) and @left_over_ms == owed_ms % 6h.ms()
  } else {
    result == 0
  }

  // A clock that has been set back isn't forgotten, so those hours can't be counted again.
  claim if old @counted_until is some(since) and @counted_until is some(until) {
    until.ms() + @set_back_ms >= since.ms() + old @set_back_ms + result * 6h.ms()
  }

  // Whatever the clock has done, no time from before that check-in is added to what was left over.
  claim result * 6h.ms() + @left_over_ms <= old @left_over_ms + max(gap_ms, 0)

  // One tab may hear that they've come before another has saved that they've gone.
  if @is_attended and @ms_since_seen(now) is some(gap) and 0 <= gap < check_in_deadline.ms() {
    @check_in(now, true)
    return 0
  }

  @is_attended = true
  @come_back(now)
}

// Lets the seasons pass that are due after an absence, and returns how many there were.
fn Garden.come_back(edit self, now: Moment) -> Size {
  claim identical(@tree, aged(old @tree, old @care, result)) and @care == old @care
  claim is_fitted_from(old @plan, @plan, @tree)

  // Each whole six hours brings a season, and the hours that are left over count toward the next.
  // Those that were counted before the clock was set back aren't counted again.
  claim if old @counted_until is some(since) and since.ms() <= now.ms() {
    is_put_right = now.ms() - since.ms() >= old @set_back_ms
    passed_ms = now.ms() - since.ms() - if is_put_right { old @set_back_ms } else { 0 }
    result == min(passed_ms / 6h.ms(), 12)
      and @counted_until is some(until)
      and now.ms() - until.ms() == passed_ms % 6h.ms()
      and @set_back_ms == if is_put_right { 0 } else { old @set_back_ms }
  } else {
    result == 0
      and @counted_until == now
      and @set_back_ms == old @set_back_ms + (old @counted_until else now).ms() - now.ms()
  }

  // However long the keeper is away, the tree grows no further than a preview could show.
  claim result <= horizon

  // No season passes on a first visit, or before its time, or because a clock was set back.
  claim result == 0
    or (old @counted_until is some(since) and now.ms() - since.ms() >= result * season_length.ms())

  // Whatever the clock says, each season uses up six hours, and none is ever given back.
  claim if old @counted_until is some(since) and @counted_until is some(until) {
    until.ms() + @set_back_ms >= since.ms() + old @set_back_ms + result * 6h.ms()
  }

  // Nothing is left owing, so coming back again at once changes nothing.
  claim @counted_until is some(until) and 0 <= now.ms() - until.ms() < season_length.ms()
  claim @ms_since_seen(now) == 0 and @is_attended == old @is_attended

  away_ms = @count_up_to(now)
  count = min(away_ms / season_length.ms(), horizon)
  @pass_seasons(count)

  // Hours that don't make a whole season are kept, so that frequent visits don't stop the clock.
  @left_over_ms = away_ms % season_length.ms()
  @counted_until = now - Duration.from_ms(@left_over_ms)
  count
}

// Moves the count to `now`, and returns how many milliseconds have really passed. A clock that was
// set back is taken to have been put right once it jumps forward by as much. Until then the seasons
// go on, since it may be the earlier reading that was wrong.
fn Garden.count_up_to(edit self, now: Moment) -> Int {
  jump_ms = now.ms() - (@counted_until else now).ms()
  @counted_until = now
  if jump_ms < 0 {
    @set_back_ms -= jump_ms
    return 0
  }

  if jump_ms < @set_back_ms { jump_ms } else { jump_ms - replace(edit @set_back_ms, 0) }
}
