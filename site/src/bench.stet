// The page's state: the saved garden, and what its keeper has in hand.
import storage
import ./paint/figure { Figure }
import ./rules/care { Feed, Sun }
import ./rules/future { Plan }
import ./rules/garden { Garden }
import ./rules/nursery { young_tree }

// Everyone starts with the same tree, which was chosen for its looks.
const first_seed = 2

// The branch under the pointer, and the one that has been clicked, which stays until it's let go.
var hovered: Int? = none
pub var chosen: Int? = none

live saved = storage.slot("garden", Garden(young_tree(first_seed)), on.outside_change: let_go())

pub live garden = @saved.value
pub live today = Figure(@garden.tree, @garden.care.sun)

pub live branch = if @chosen is none { @hovered } else { @chosen }

// What would be done to that branch. It's only ever previewed, until `carry_out` is called.
pub live plan: Plan? = @branch.map(id => Plan.cut(id))

pub fn hover(id: Int?) { @hovered = id }

pub fn choose(id: Int?) { @chosen = id }

pub fn let_go() {
  @hovered = none
  @chosen = none
}

// Changes the garden, unless another tab has done so since it was shown here. A plan that was
// previewed on one tree is never carried out on another.
fn change_as_seen(plan: Plan) -> Bool {
  seen = copy @garden
  @saved.change(it => {
    is_as_seen = it == seen
    if is_as_seen { it.carry_out(plan) }
    is_as_seen
  })
}

pub fn carry_out() {
  if @chosen is none { return }
  planned = @plan else return
  let_go()
  _ = change_as_seen(planned)
}

pub fn wait_a_season() {
  let_go()
  @saved.change(it => it.pass_seasons(1))
}

pub fn move_sun(sun: Sun) { @saved.change(it => it.care.sun = sun) }
pub fn change_feed(feed: Feed) { @saved.change(it => it.care.feed = feed) }
