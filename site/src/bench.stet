// The page's state: the saved garden, and what its keeper has in hand.
import browser
import storage
import widgets/toasts
import ./gallery
import ./paint/figure { Figure }
import ./rules/calendar { span_of }
import ./rules/care { Feed, Sun }
import ./rules/climbing { Step, climb }
import ./rules/garden { Garden }
import ./rules/keepsake { Keepsake }
import ./rules/nursery { young_tree }
import ./rules/plan { Mark, Plan }
import ./rules/saves { CheckIn, Saves }
import ./rules/time { Time, check_in_interval }
import ./rules/tree { Tree, base }
import ./rules/wiring { most_stepped_bend }

// Everyone starts with the same tree, which was chosen for its looks.
const first_seed = 2

pub table Tool | label: Str {
  shears       | "Shears"
  wire         | "Wire"
}

pub var tool = Tool.shears

// The branch under the pointer, and the one that has been clicked, which stays until it's let go.
var hovered: Int? = none
pub var chosen: Int? = none

// The marked branch that's been picked out from the list.
pub var found: Int? = none

// How far the chosen branch would be wired, in degrees clockwise.
pub var bend = 0

// The last branches that were cut off, so that they can be seen to fall.
pub var cuttings: List<Figure> = []

// Whether this tab is showing and has the focus.
var is_at_page = false

// Another tab's save only lets go of the branch if it changes the tree, care or marks from these.
var last_shown: Garden? = none

live saved =
  storage.slot("garden", Garden(young_tree(first_seed)), on.outside_change: let_go_if_changed())

// This is only a spare copy, so the work is still saved if there's no room for it.
live last_work = storage.slot<Garden?>(
  "last work",
  none,
  shows_notice: false,
  on.outside_change: let_go_if_changed(),
)

live last_check_in = storage.slot<CheckIn?>("check-in", none)

live saves = Saves {
  garden: @saved.value,
  last_work: @last_work.value,
  check_in: @last_check_in.value,
}

live current = @saves.current()

// This leaves out the time, so that saving it doesn't work out the previews again.
pub live garden: Garden = @current.without_time()
pub live has_marks = not @garden.plan.marks.is_empty()
pub live tags = @garden.plan.tags(@garden.tree)
pub live today = Figure(@garden.tree, @garden.care.sun)

pub live branch = if @chosen is none { @hovered } else { @chosen }
pub live held_piece = @today.pieces.first_where(piece => piece.id == @branch)
pub live bend_limit = most_stepped_bend(@garden.tree, @chosen else base)

// What the tool would do to that branch.
pub live in_hand: Mark? = match @tool {
  :shears if @branch is not none => some(:cut)
  :wire if @branch is not none and @bend != 0 => some(:wire(@bend))
  else => none
}

// The plan as Mark it would make it. With no marks, that's what Cut it or Wire it would do.
pub live proposal: Plan? = match (@branch, @in_hand) {
  (some(id), some(mark)) => some(@garden.plan.marked(id, mark))
  else => none
}

pub live is_ready_to_decide = @chosen is not none and @in_hand is not none
pub live is_plan_ready = @has_marks and @chosen is none and not let_preview_be_seen.running

// The chosen branch stays chosen, so that it's easy to compare wiring it with cutting it.
pub fn pick_up(new_tool: Tool) { @tool = new_tool }

pub fn hover(id: Int?) { @hovered = id }

pub fn find(id: Int?) { @found = id }

pub fn choose(id: Int?) {
  @found = none
  if id != @chosen { @bend = 0 }
  @chosen = id
}

pub fn take_step(step: Step) { choose(climb(@garden.tree, @chosen, step)) }

pub fn set_bend(degrees: Int) { @bend = degrees.clamp(-@bend_limit, @bend_limit) }

pub fn let_go() {
  @hovered = none
  choose(none)
}

fn let_go_if_changed() {
  if @garden != @last_shown { let_go() }
}

// The garden as the browser has it now, even if this tab has yet to be told of a save.
fn read_garden() -> Garden {
  @saved.read_again()
  @last_work.read_again()
  @last_check_in.read_again()
  @current
}

fn save_work(worked: Garden) {
  numbered = @saves.numbered(worked)
  @saved.set(numbered)
  @last_work.set(numbered)
}

fn save_seasons(aged: Garden) { @saved.set(aged) }
fn save_time(time: Time) { @last_check_in.set(@saves.check_in_for(time)) }

fn work_on(change: pure fn(edit Garden)) {
  var worked = read_garden()
  change(edit worked)
  save_work(worked)
}

// Another tab may have changed the garden since it was shown here. Then this returns false.
fn change_if(is_as_seen: pure fn(Garden) -> Bool, change: pure fn(edit Garden)) -> ignorable Bool {
  plan_seen = copy @garden.plan
  is_done = is_as_seen(read_garden())
  if is_done {
    work_on(change)
  } else {
    what = if @garden.plan == plan_seen { "tree has" } else { "marks have" }
    toasts.show("The {what} changed in another tab, so nothing was done.", kind: :warning)
  }

  is_done
}

pub fn mark() {
  id = copy @chosen else return
  new_mark = copy @in_hand else return
  seen = copy @garden.tree
  let_go()
  change_if(it => it.tree == seen, it => it.mark(id, new_mark))
}

pub fn mark_again(shape: Keepsake) {
  seen = copy @garden.tree
  let_go()
  if change_if(it => it.tree == seen, it => it.mark_again(shape)) { tell(shape.shortfall_on(seen)) }
}

pub fn unmark(id: Int) {
  seen = copy @garden.tree
  change_if(it => it.tree == seen, it => it.unmark(id))
}

// Cuts or wires the chosen branch at once, which is only done while there are no marks.
pub fn carry_out() {
  if @is_ready_to_decide and not @has_marks { do_work(copy @proposal else return) }
}

pub fn carry_out_plan() {
  if @is_plan_ready { do_work(copy @garden.plan) }
}

fn do_work(planned: Plan) {
  seen = copy @garden
  let_go()
  if not change_if(it => it.without_time() == seen, it => it.carry_out(planned)) { return }
  gallery.record(seen, planned, Plan {})
  cuts = planned.cuts(seen.tree)
  if not cuts.is_empty() {
    @cuttings = Figure(seen.tree, seen.care.sun).branches(seen.tree, cuts)
  }
}

pub fn pass_up_plan() {
  if not @is_plan_ready { return }
  seen = copy @garden
  let_go()
  if not change_if(it => it.without_time() == seen, it => it.clear_marks()) { return }
  gallery.record(seen, Plan {}, seen.plan)
}

// Decides against what's in hand. While there are marks, that passes nothing up.
pub fn leave_it() {
  if @is_ready_to_decide and not @has_marks and @proposal is some(planned) {
    gallery.record(@garden, Plan {}, planned)
  }

  let_go()
}

pub fn wait_a_season() {
  leave_it()
  was = read_garden().plan
  work_on(it => it.pass_seasons(1))
  tell(@garden.plan.news_since(was))
}

fn tell(notices: [Text]) {
  for notice in notices { toasts.show(notice, kind: :warning, duration: 15s) }
}

pub action plant(take young: Tree) {
  skip if running

  // If the tree changes while it's being hung, it's hung as it now is instead.
  loop {
    seen = copy @garden
    if not await gallery.record_given_up(seen) { break }
    if replace_tree(seen, young) { return }
    if @garden.tree.has_grown_from(seen.tree) { gallery.forget_given_up(seen) }
  }

  toasts.show(
    "Your tree couldn’t be saved in the gallery, so it’s still in its pot.",
    kind: :warning,
  )
}

// Returns false, and does nothing, unless the pot still has the tree that was hung.
fn replace_tree(hung: Garden, young: Tree) -> Bool {
  let_go()
  now = Clock.now()
  is_hung = read_garden().tree == hung.tree
  if is_hung { work_on(it => it.replant(young, now)) }
  is_hung
}

task remember_garden {
  restart on @garden

  @last_shown = copy @garden
}

task welcome_back {
  var was_in_view = false
  loop {
    if Window.is_visible() and document.has_focus() { catch_up(was_in_view) } else { leave() }
    was_in_view = Window.is_visible()
    await Window.wait_for(["visibilitychange", "focus"])
  }
}

task see_off {
  loop {
    await Window.wait_for(["blur", "pagehide"])
    leave()
  }
}

// It starts over if the tab that the keeper came from is late to save that they've gone.
task keep_checking_in {
  run while @is_at_page
  restart on @current.time.value.is_attended

  loop {
    check_in()
    await sleep(check_in_interval)
  }
}

fn leave() {
  if replace(edit @is_at_page, false) { check_in() }
}

fn check_in() {
  save_time(read_garden().time.value.checked_in(Clock.now(), @is_at_page))
}

fn catch_up(was_in_view: Bool) {
  if replace(edit @is_at_page, true) { return }
  var aged = read_garden()
  if @saved.is_unreadable {
    toasts.show("Your saved tree couldn’t be read, so this is a new one.", kind: :warning)
  }

  was = copy aged.plan
  seasons = aged.arrive(Clock.now())
  if seasons > 0 or @saved.is_unreadable { save_seasons(aged) } else { save_time(aged.time.value) }
  if seasons == 0 { return }
  let_go()
  toasts.show("Welcome back. Your tree has grown for {span_of(seasons)}.", duration: 8s)
  tell(aged.plan.news_since(was))
  if was_in_view { let_preview_be_seen() }
}

// The click that gives the window the focus may bring seasons. It mustn't also decide the plan,
// since it was aimed at the preview from before them.
action let_preview_be_seen() {
  restart if running

  await sleep(1s)
}

pub fn move_sun(sun: Sun) { work_on(it => it.care.sun = sun) }
pub fn change_feed(feed: Feed) { work_on(it => it.care.feed = feed) }
