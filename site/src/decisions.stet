// What the keeper can decide about the tree that's in the pot.
import ./bench
import ./gallery
import ./notices { tell, warn }
import ./paint/figure { Figure }
import ./rules/care { Care, Feed, Sun }
import ./rules/garden { Garden }
import ./rules/keepsake { Keepsake }
import ./rules/marking_again { shortfall_of }
import ./rules/plan { Plan }
import ./saving
import ./visits

// The last branches that were cut off, so that they can be seen to fall.
pub var cuttings: List<Figure> = []

pub live is_plan_ready = bench.has_marks and bench.chosen is none and not visits.is_preview_new

// Another tab may have changed the garden since it was shown here. Then this returns false.
fn change_if(is_as_seen: pure fn(Garden) -> Bool, change: pure fn(edit Garden)) -> ignorable Bool {
  plan_seen = copy bench.garden.plan
  var latest = saving.read_afresh()
  if not is_as_seen(latest) {
    what = if latest.plan == plan_seen { "tree has" } else { "marks have" }
    warn("The {what} changed in another tab, so nothing was done.")
    return false
  }

  change(edit latest)
  saving.save_change(latest)
  true
}

pub fn mark() {
  id = copy bench.chosen else return
  new_mark = copy bench.in_hand else return
  seen = copy bench.garden.tree
  bench.let_go()
  change_if(it => it.tree == seen, it => it.mark(id, new_mark))
}

pub fn mark_again(shape: Keepsake) {
  seen = copy bench.garden.tree
  bench.let_go()
  if change_if(it => it.tree == seen, it => it.mark_again(shape)) {
    tell(shortfall_of(shape, seen))
  }
}

pub fn unmark(id: Int) {
  seen = copy bench.garden.tree
  change_if(it => it.tree == seen, it => it.unmark(id))
}

// Cuts or wires the chosen branch at once, which is only done while there are no marks.
pub fn carry_out() {
  if bench.is_ready_to_decide and not bench.has_marks { do_work(copy bench.proposal else return) }
}

pub fn carry_out_plan() {
  if @is_plan_ready { do_work(copy bench.garden.plan) }
}

fn do_work(planned: Plan) {
  seen = copy bench.garden
  bench.let_go()
  if not change_if(it => it.without_time() == seen, it => it.carry_out(planned)) { return }
  gallery.record(seen, planned, Plan {})
  cuts = planned.cuts(seen.tree)
  if not cuts.is_empty() {
    @cuttings = Figure(seen.tree, seen.care.sun).branches(seen.tree, cuts)
  }
}

pub fn pass_up_plan() {
  if not @is_plan_ready { return }
  seen = copy bench.garden
  bench.let_go()
  if not change_if(it => it.without_time() == seen, it => it.clear_marks()) { return }
  gallery.record(seen, Plan {}, seen.plan)
}

// Decides against what's in hand. While there are marks, that passes nothing up.
pub fn leave_it() {
  if bench.is_ready_to_decide and not bench.has_marks and bench.proposal is some(planned) {
    gallery.record(bench.garden, Plan {}, planned)
  }

  bench.let_go()
}

// Waiting and care suit any tree, so they go ahead whatever another tab has done.

pub fn wait_a_season() {
  leave_it()
  var latest = saving.read_afresh()
  was = copy latest.plan
  latest.pass_seasons(1)
  saving.save_change(latest)
  tell(latest.plan.news_since(was))
}

pub fn move_sun(sun: Sun) { change_care(it => it.sun = sun) }
pub fn change_feed(feed: Feed) { change_care(it => it.feed = feed) }

fn change_care(change: pure fn(edit Care)) {
  var latest = saving.read_afresh()
  change(edit latest.care)
  saving.save_change(latest)
}
