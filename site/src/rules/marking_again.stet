// Putting the marks of a shape that was passed up back on the tree.
import ./keepsake { Keepsake }
import ./plan { Mark, Plan }
import ./tree { Tree }
import ./wiring { most_stepped_bend }

// Whose work a shape passed up. It has none if it's another kind of shape, or too old to have kept
// its work.
pub type PassedUp = no_work | on_earlier_tree | on_this_tree(work: Plan)

pub fn PassedUp.new(shape: Keepsake, tree: Tree) -> PassedUp {
  if shape.road is not (:cut | :wired | :planned) { return :no_work }
  origin = shape.origin else return :no_work
  if tree.has_grown_from(origin.tree) { :on_this_tree(origin.plan) } else { :on_earlier_tree }
}

// A cut needs its branch. A bend needs one with no wire on, and stops at the end of the slider.
spec fn is_put_back(was: Mark?, now: Mark?, tree: Tree, id: Int) -> Bool {
  limit = most_stepped_bend(tree, id)
  match was {
    some(:cut) if tree.is_branch(id) => now == :cut
    some(:wire(bend)) if bend != 0 and tree.is_branch(id) and tree.shoot(id).wire is none =>
      now is some(:wire(degrees)) and degrees == max(-limit, min(bend, limit))
    else => now is none
  }
}

// The marks of a shape's work, as far as they could be made by hand on this tree.
pub fn marks_for(shape: Keepsake, tree: Tree) -> Plan {
  claim if shape.road is :cut | :wired | :planned
      and shape.origin is some(origin)
      and tree.has_grown_from(origin.tree) {
    every id: Int {
      is_put_back(origin.plan.marks.get(id), result.marks.get(id), tree, id)
    }
  } else {
    result.marks.is_empty()
  }

  // It never marks other wood that happens to have the same id, or a bend that would do nothing.
  claim every id, mark in result.marks {
    tree.is_branch(id)
      and (mark == :cut or (mark != :wire(0) and tree.shoot(id).wire is none))
      and shape.origin is some(origin)
      and origin.plan.marks.has(id)
      and if origin.tree.shoots.get(id) is some(was) { tree.shoot(id).gene == was.gene }
  }

  if PassedUp(shape, tree) is :on_this_tree(work) { markable(work, tree) } else { Plan {} }
}

// A branch that has a wire on allows no bend, so it can't be marked for one.
fn markable(work: Plan, tree: Tree) -> Plan {
  var plan = work.fitted_to(tree)
  plan.marks.retain((_, mark) => mark != :wire(0))
  plan
}

// What the keeper should be told, if those marks aren't all of that work.
pub fn shortfall_of(shape: Keepsake, tree: Tree) -> List<Text> {
  match PassedUp(shape, tree) {
    :no_work => []
    :on_earlier_tree => ["This shape is of an earlier tree, so it can’t be marked on yours."]
    :on_this_tree(work) => what_is_left_out(work, tree)
  }
}

fn what_is_left_out(work: Plan, tree: Tree) -> List<Text> {
  plan = markable(work, tree)
  gone = work.marks.count((id, _) => not tree.is_branch(id))
  wired = work.marks.size - plan.marks.size - gone
  var news = List<Text>()
  if gone > 0 {
    subject = gone.with_noun("branch is", "branches are")
    news.push("{subject} no longer on your tree, and can’t be marked.")
  }

  if wired > 0 {
    subject = wired.with_noun("branch has", "branches have")
    news.push("{subject} a wire on, and can’t be bent until it comes off.")
  }

  news + plan.news_since(Plan { marks: work.marks.filter((id, _) => plan.marks.has(id)) })
}
