// The real tree, and all that can happen to it.
import format { Flat }
import json { Json }
import ./care { Care }
import ./future { aged, forecast, horizon }
import ./growth { grown }
import ./keepsake { Keepsake }
import ./marking_again { marks_for }
import ./plan { Mark, Plan, is_fitted_from }
import ./time { Arrival, Time }
import ./tree { Tree }
import ./work { worked }

pub type Garden {
  pub readonly tree: Tree,
  pub care: Care,
  // The work that's marked, and waiting to be carried out.
  pub readonly plan: Plan = Plan {},
  // It's flat, so its fields are saved among the garden's own.
  pub time: Flat<Time> = Flat(Time()),
  // The number of the keeper's last change that it includes, which saves.stet gives it.
  pub change_number: Size? = none,
}
  // However many seasons pass, wood that has scars stays on the tree, and so do they.
  claim every method except [replant, carry_out] { keeps_scarred_wood(old @tree, @tree) }

  // Until it's replanted, it's known for the same tree, so its shapes can be marked again.
  claim every method except [replant] { @tree.has_grown_from(old @tree) }

  // No mark outlasts its branch.
  claim every id, _ in @plan.marks { @tree.is_branch(id) }

pub Garden is Json { change_number as "work_number" }

spec fn keeps_scarred_wood(before: Tree, after: Tree) -> Bool {
  every id, was in before.shoots {
    was.scars.is_empty() or after.shoots.get(id)?.scars == was.scars
  }
}

pub fn Garden.new(take tree: Tree, care: Care = Care {}) -> Garden { Garden { tree, care } }

// All that a preview depends on.
pub fn Garden.without_time(self) -> Garden { Garden { tree: @tree, care: @care, plan: @plan } }

pub fn Garden.mark(edit self, branch: Int, mark: Mark) {
  require @tree.is_branch(branch)
  claim identical(self, Garden { ..old self, plan: @plan })
  claim every id: Int {
    @plan.marks.get(id) == if id == branch { some(mark) } else { (old @plan).marks.get(id) }
  }

  @plan = @plan.marked(branch, mark)
}

// Marks the work that a shape passed up, a branch at a time, as its keeper would. What's put back
// depends only on the tree, which this leaves alone, so a second call changes nothing.
pub fn Garden.mark_again(edit self, shape: Keepsake) {
  claim identical(self, Garden { ..old self, plan: @plan })
  claim every id: Int {
    put_back = marks_for(shape, @tree).marks.get(id)
    @plan.marks.get(id) == if put_back is none { (old @plan).marks.get(id) } else { put_back }
  }

  again = marks_for(shape, @tree)
  for branch, mark in again.marks { @mark(branch, mark) }
}

pub fn Garden.unmark(edit self, branch: Int) {
  claim identical(self, Garden { ..old self, plan: @plan })
  claim every id: Int {
    @plan.marks.get(id) == if id == branch { none } else { (old @plan).marks.get(id) }
  }

  @plan.marks.swap_remove(branch)
}

pub fn Garden.clear_marks(edit self) {
  claim identical(self, Garden { ..old self, plan: @plan }) and @plan.marks.is_empty()

  @plan = Plan {}
}

pub fn Garden.replant(edit self, take tree: Tree, now: Moment) {
  claim identical(@tree, old tree) and @care == old @care and @plan.marks.is_empty()
  claim @time.value == (old @time.value).restarted(now)

  @clear_marks()
  @tree = tree
  @time.value = @time.value.restarted(now)
}

// The claims on the next three functions add up to a promise: carry out a plan and let n seasons
// pass, and the tree is the one at n in the plan's preview.

// This only reads the garden, so it can't change the tree.
pub fn Garden.preview(self, plan: Plan) -> List<Tree> {
  claim result.size == 1 + 3 * 4  // Today, and each season of three years.
  claim every n in 0..=horizon { identical(result[n], aged(worked(@tree, plan), @care, n)) }

  forecast(@tree, plan, @care)
}

pub fn Garden.carry_out(edit self, plan: Plan) {
  claim identical(self, Garden { ..old self, tree: worked(old @tree, plan), plan: @plan })
  claim @plan.marks.is_empty()

  @clear_marks()
  @tree = worked(@tree, plan)
}

pub fn Garden.pass_seasons(edit self, count: Size) {
  claim identical(self, Garden { ..old self, tree: aged(old @tree, old @care, count), plan: @plan })
  claim is_fitted_from(old @plan, @plan, @tree)

  var tree = copy @tree
  for season in 0..count {
    invariant identical(tree, aged(@tree, @care, season))

    tree = grown(tree, @care)
  }

  @plan = @plan.fitted_to(tree)
  @tree = tree
}

// The keeper has come to one of the page's tabs. Returns how many seasons that brings.
pub fn Garden.arrive(edit self, now: Moment) -> Size {
  claim Arrival { seasons: result, time: @time.value } == (old @time.value).arrival(now)
  claim identical(@tree, aged(old @tree, old @care, result)) and @care == old @care
  claim if result == 0 {
    identical(@plan, old @plan)
  } else {
    is_fitted_from(old @plan, @plan, @tree)
  }

  claim @change_number == old @change_number

  arrival = @time.value.arrival(now)
  @time.value = arrival.time
  if arrival.seasons > 0 { @pass_seasons(arrival.seasons) }
  arrival.seasons
}
