// What's on the bench: the garden that this tab shows, and what its keeper has in hand. Nothing
// here saves anything.
import ./paint/figure { Figure }
import ./rules/climbing { Step, climb }
import ./rules/garden { Garden }
import ./rules/plan { Mark, Plan }
import ./rules/tree { base }
import ./rules/wiring { most_stepped_bend }
import ./saving

pub table Tool | label: Str {
  shears       | "Shears"
  wire         | "Wire"
}

pub var tool = Tool.shears

// The branch under the pointer, and the one that has been clicked, which stays until it's let go.
var hovered: Int? = none
pub var chosen: Int? = none

// The marked branch that's been picked out from the list.
pub var found: Int? = none

// How far the chosen branch would be wired, in degrees clockwise.
pub var bend = 0

// Another tab's save only lets go of the branch if it changes the tree, care or marks from these.
var last_shown: Garden? = none

// This leaves out the time, so that saving it doesn't work out the previews again.
pub live garden: Garden = saving.last_heard.without_time()
pub live has_marks = not @garden.plan.marks.is_empty()
pub live tags = @garden.plan.tags(@garden.tree)
pub live today = Figure(@garden.tree, @garden.care.sun)

pub live branch = if @chosen is none { @hovered } else { @chosen }
pub live held_piece = @today.pieces.first_where(piece => piece.id == @branch)
pub live bend_limit = most_stepped_bend(@garden.tree, @chosen else base)

// What the tool would do to that branch.
pub live in_hand: Mark? = match @tool {
  :shears if @branch is not none => some(:cut)
  :wire if @branch is not none and @bend != 0 => some(:wire(@bend))
  else => none
}

// The plan as Mark it would make it. With no marks, that's what Cut it or Wire it would do.
pub live proposal: Plan? = match (@branch, @in_hand) {
  (some(id), some(mark)) => some(@garden.plan.marked(id, mark))
  else => none
}

pub live is_ready_to_decide = @chosen is not none and @in_hand is not none

// The chosen branch stays chosen, so that it's easy to compare wiring it with cutting it.
pub fn pick_up(new_tool: Tool) { @tool = new_tool }

pub fn hover(id: Int?) { @hovered = id }

pub fn find(id: Int?) { @found = id }

pub fn choose(id: Int?) {
  @found = none
  if id != @chosen { @bend = 0 }
  @chosen = id
}

pub fn take_step(step: Step) { choose(climb(@garden.tree, @chosen, step)) }

pub fn set_bend(degrees: Int) { @bend = degrees.clamp(-@bend_limit, @bend_limit) }

pub fn let_go() {
  @hovered = none
  choose(none)
}

pub fn let_go_if_changed() {
  if @garden != @last_shown { let_go() }
}

task remember_garden {
  restart on @garden

  @last_shown = copy @garden
}
