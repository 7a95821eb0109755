// What the keeper has in hand, and all that they can do with it.
import browser
import widgets/toasts
import ./gallery
import ./paint/figure { Figure }
import ./rules/calendar { span_of }
import ./rules/care { Feed, Sun }
import ./rules/climbing { Step, climb }
import ./rules/garden { Garden }
import ./rules/keepsake { Keepsake }
import ./rules/plan { Mark, Plan }
import ./rules/time { check_in_interval }
import ./rules/tree { Tree, base }
import ./rules/wiring { most_stepped_bend }
import ./saving

pub table Tool | label: Str {
  shears       | "Shears"
  wire         | "Wire"
}

pub var tool = Tool.shears

// The branch under the pointer, and the one that has been clicked, which stays until it's let go.
var hovered: Int? = none
pub var chosen: Int? = none

// The marked branch that's been picked out from the list.
pub var found: Int? = none

// How far the chosen branch would be wired, in degrees clockwise.
pub var bend = 0

// The last branches that were cut off, so that they can be seen to fall.
pub var cuttings: List<Figure> = []

// Whether this tab is showing and has the focus.
var is_at_page = false

// Another tab's save only lets go of the branch if it changes the tree, care or marks from these.
var last_shown: Garden? = none

// This leaves out the time, so that saving it doesn't work out the previews again.
pub live garden: Garden = saving.last_heard.without_time()
pub live has_marks = not @garden.plan.marks.is_empty()
pub live tags = @garden.plan.tags(@garden.tree)
pub live today = Figure(@garden.tree, @garden.care.sun)

pub live branch = if @chosen is none { @hovered } else { @chosen }
pub live held_piece = @today.pieces.first_where(piece => piece.id == @branch)
pub live bend_limit = most_stepped_bend(@garden.tree, @chosen else base)

// What the tool would do to that branch.
pub live in_hand: Mark? = match @tool {
  :shears if @branch is not none => some(:cut)
  :wire if @branch is not none and @bend != 0 => some(:wire(@bend))
  else => none
}

// The plan as Mark it would make it. With no marks, that's what Cut it or Wire it would do.
pub live proposal: Plan? = match (@branch, @in_hand) {
  (some(id), some(mark)) => some(@garden.plan.marked(id, mark))
  else => none
}

pub live is_ready_to_decide = @chosen is not none and @in_hand is not none
pub live is_plan_ready = @has_marks and @chosen is none and not let_preview_be_seen.running

// The chosen branch stays chosen, so that it's easy to compare wiring it with cutting it.
pub fn pick_up(new_tool: Tool) { @tool = new_tool }

pub fn hover(id: Int?) { @hovered = id }

pub fn find(id: Int?) { @found = id }

pub fn choose(id: Int?) {
  @found = none
  if id != @chosen { @bend = 0 }
  @chosen = id
}

pub fn take_step(step: Step) { choose(climb(@garden.tree, @chosen, step)) }

pub fn set_bend(degrees: Int) { @bend = degrees.clamp(-@bend_limit, @bend_limit) }

pub fn let_go() {
  @hovered = none
  choose(none)
}

pub fn let_go_if_changed() {
  if @garden != @last_shown { let_go() }
}

fn change_garden(change: pure fn(edit Garden)) {
  var latest = saving.read_afresh()
  change(edit latest)
  saving.save_change(latest)
}

// Another tab may have changed the garden since it was shown here. Then this returns false.
fn change_if(is_as_seen: pure fn(Garden) -> Bool, change: pure fn(edit Garden)) -> ignorable Bool {
  plan_seen = copy @garden.plan
  var latest = saving.read_afresh()
  if not is_as_seen(latest) {
    what = if latest.plan == plan_seen { "tree has" } else { "marks have" }
    toasts.show("The {what} changed in another tab, so nothing was done.", kind: :warning)
    return false
  }

  change(edit latest)
  saving.save_change(latest)
  true
}

pub fn mark() {
  id = copy @chosen else return
  new_mark = copy @in_hand else return
  seen = copy @garden.tree
  let_go()
  change_if(it => it.tree == seen, it => it.mark(id, new_mark))
}

pub fn mark_again(shape: Keepsake) {
  seen = copy @garden.tree
  let_go()
  if change_if(it => it.tree == seen, it => it.mark_again(shape)) { tell(shape.shortfall_on(seen)) }
}

pub fn unmark(id: Int) {
  seen = copy @garden.tree
  change_if(it => it.tree == seen, it => it.unmark(id))
}

// Cuts or wires the chosen branch at once, which is only done while there are no marks.
pub fn carry_out() {
  if @is_ready_to_decide and not @has_marks { do_work(copy @proposal else return) }
}

pub fn carry_out_plan() {
  if @is_plan_ready { do_work(copy @garden.plan) }
}

fn do_work(planned: Plan) {
  seen = copy @garden
  let_go()
  if not change_if(it => it.without_time() == seen, it => it.carry_out(planned)) { return }
  gallery.record(seen, planned, Plan {})
  cuts = planned.cuts(seen.tree)
  if not cuts.is_empty() {
    @cuttings = Figure(seen.tree, seen.care.sun).branches(seen.tree, cuts)
  }
}

pub fn pass_up_plan() {
  if not @is_plan_ready { return }
  seen = copy @garden
  let_go()
  if not change_if(it => it.without_time() == seen, it => it.clear_marks()) { return }
  gallery.record(seen, Plan {}, seen.plan)
}

// Decides against what's in hand. While there are marks, that passes nothing up.
pub fn leave_it() {
  if @is_ready_to_decide and not @has_marks and @proposal is some(planned) {
    gallery.record(@garden, Plan {}, planned)
  }

  let_go()
}

pub fn wait_a_season() {
  leave_it()
  var latest = saving.read_afresh()
  was = copy latest.plan
  latest.pass_seasons(1)
  saving.save_change(latest)
  tell(latest.plan.news_since(was))
}

fn tell(notices: [Text]) {
  for notice in notices { toasts.show(notice, kind: :warning, duration: 15s) }
}

pub action plant(take young: Tree) {
  skip if running

  // If the tree changes while it's being hung, it's hung as it now is instead.
  loop {
    seen = copy @garden
    if not await gallery.record_given_up(seen) { break }
    if replace_tree(seen, young) { return }
    if @garden.tree.has_grown_from(seen.tree) { gallery.forget_given_up(seen) }
  }

  toasts.show(
    "Your tree couldn’t be saved in the gallery, so it’s still in its pot.",
    kind: :warning,
  )
}

// Returns false, and does nothing, unless the pot still has the tree that was hung.
fn replace_tree(hung: Garden, young: Tree) -> Bool {
  let_go()
  var latest = saving.read_afresh()
  if latest.tree != hung.tree { return false }
  latest.replant(young, Clock.now())
  saving.save_change(latest)
  true
}

task remember_garden {
  restart on @garden

  @last_shown = copy @garden
}

task welcome_back {
  var was_in_view = false
  loop {
    if Window.is_visible() and document.has_focus() { catch_up(was_in_view) } else { leave() }
    was_in_view = Window.is_visible()
    await Window.wait_for(["visibilitychange", "focus"])
  }
}

task see_off {
  loop {
    await Window.wait_for(["blur", "pagehide"])
    leave()
  }
}

// It starts over if the tab that the keeper came from is late to save that they've gone.
task keep_checking_in {
  run while @is_at_page
  restart on saving.last_heard.time.value.is_attended

  loop {
    check_in()
    await sleep(check_in_interval)
  }
}

fn leave() {
  if replace(edit @is_at_page, false) { check_in() }
}

fn check_in() {
  saving.save_time(saving.read_afresh().time.value.checked_in(Clock.now(), @is_at_page))
}

fn catch_up(was_in_view: Bool) {
  if replace(edit @is_at_page, true) { return }
  var aged = saving.read_afresh()
  if saving.is_unreadable {
    toasts.show("Your saved tree couldn’t be read, so this is a new one.", kind: :warning)
  }

  was = copy aged.plan
  seasons = aged.arrive(Clock.now())
  if seasons > 0 or saving.is_unreadable {
    saving.save_seasons(aged)
  } else {
    saving.save_time(aged.time.value)
  }

  if seasons == 0 { return }
  let_go()
  toasts.show("Welcome back. Your tree has grown for {span_of(seasons)}.", duration: 8s)
  tell(aged.plan.news_since(was))
  if was_in_view { let_preview_be_seen() }
}

// The click that gives the window the focus may bring seasons. It mustn't also decide the plan,
// since it was aimed at the preview from before them.
action let_preview_be_seen() {
  restart if running

  await sleep(1s)
}

pub fn move_sun(sun: Sun) { change_garden(it => it.care.sun = sun) }
pub fn change_feed(feed: Feed) { change_garden(it => it.care.feed = feed) }
