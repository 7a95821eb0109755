// Wire bends a branch, and holds it for a year while the wood sets.
import ./aging { has_same_shoots }
import ./calendar { seasons_a_year }
import ./layout { radius }
import ./tree { Shoot, Tree, Wire, base, descends }

// One wire covers this many shoots, and they share the bend.
const wire_span = 4

// The keeper chooses a bend that's a multiple of this many degrees.
pub const bend_step = 5

// A wire leaves its mark on wood whose radius grows by this many millimeters under it.
const biting_growth = 0.5

// Whether a wire that starts at `branch` may be wound round this shoot.
spec fn can_take_wire(tree: Tree, id: Int, branch: Int) -> Bool {
  id != base and descends(tree, id, branch) and tree.shoot(id).wire is none
}

// Whether a shoot has been turned and given a new wire, and is otherwise as it was.
pub spec fn is_newly_wired(shoot: Shoot, was: Shoot, now: Int) -> Bool {
  shoot == Shoot { ..was, turn: shoot.turn, wire: shoot.wire }
    and shoot.wire is some(wire)
    and wire.since == now
    and wire.wood == was.wood
}

// The shoots that a wire would be wound round, following the thickest at each fork.
fn wired_run(tree: Tree, branch: Int) -> List<Int> {
  proved require can_take_wire(tree, branch, branch)
  claim result.first() == branch and every id in result { can_take_wire(tree, id, branch) }

  var run: List<Int> = [branch]
  while run.size < wire_span {
    invariant run.first() == branch and every id in run { can_take_wire(tree, id, branch) }

    next = tree.children(run[run.size - 1]).max_by(id => tree.shoot(id).wood) else break
    if tree.shoot(next).wire is not none { break }
    run.push(next)
  }

  run
}

// How many degrees a branch can be bent either way. Thick wood is stiff, and a branch that already
// has a wire has to set first.
pub fn most_bend(tree: Tree, branch: Int) -> Size {
  claim (result > 0) == can_take_wire(tree, branch, branch)
  claim result <= 80

  if not tree.is_branch(branch) or tree.shoot(branch).wire is not none { return 0 }
  (90.0 - 4.0 * radius(tree.shoot(branch).wood)).to_int_clamped(10, 80)
}

// The end of the Bend slider.
pub fn most_stepped_bend(tree: Tree, branch: Int) -> Size {
  claim result % 5 == 0 and 0 <= most_bend(tree, branch) - result < 5

  most_bend(tree, branch) / bend_step * bend_step
}

// Such as "30° counterclockwise".
pub fn bend_in_words(degrees: Int) -> Text {
  "{degrees.abs()}° {if degrees < 0 { "counter" } else { "" }}clockwise"
}

// Wiring neither adds a shoot nor takes one away. It only touches the branch's own unwired shoots,
// and changes just their turns and their wires, so they keep their scars, marks and buds.
spec fn is_wired_from(before: Tree, after: Tree, branch: Int) -> Bool {
  after.season == before.season
    and after.next_id == before.next_id
    and after.species == before.species
    and (every id: Int { after.shoots.has(id) == before.shoots.has(id) })
    and (every id, was in before.shoots {
      shoot = after.shoot(id)
      shoot == was
        or (can_take_wire(before, id, branch) and is_newly_wired(shoot, was, before.season))
    })
}

// A branch takes a wire whenever it can, and otherwise nothing happens.
pub spec fn is_bent_from(before: Tree, after: Tree, branch: Int, degrees: Int) -> Bool {
  is_wired_from(before, after, branch)
    and if degrees != 0 and can_take_wire(before, branch, branch) {
      after.shoot(branch).wire is not none
    } else {
      identical(after, before)
    }
}

// Bends a branch clockwise by `degrees`, or as far as it will go.
pub fn bend(edit tree: Tree, branch: Int, degrees: Int) {
  spec before = old tree
  claim is_bent_from(before, tree, branch, degrees)

  limit = most_bend(tree, branch)
  var left = degrees.clamp(-limit, limit)
  if left == 0 { return }
  run = wired_run(tree, branch)
  for i, id in run {
    invariant is_wired_from(before, tree, branch)
    invariant i == 0 or tree.shoot(branch).wire is not none

    shoot = tree.shoot(id)
    turn = left / (run.size - i)
    left -= turn
    wire = Wire { since: tree.season, wood: shoot.wood }
    tree.put(id, Shoot { ..shoot, turn: (shoot.turn + turn + 180).floor_mod(360) - 180, wire })
  }
}

// A wire that's four seasons old is gone. Otherwise the wire and the marks are as they were.
pub spec fn has_aged_wire(was: Shoot, shoot: Shoot, now: Int) -> Bool {
  if was.wire is some(wire) and now - wire.since >= 4 {
    shoot.wire is none
  } else {
    shoot.wire == was.wire and shoot.has_wire_marks == was.has_wire_marks
  }
}

// Takes off each wire that has been on for a year. The bend stays.
pub fn unwind_set_wires(edit tree: Tree) {
  claim has_same_shoots(old tree, tree)
  claim every id, was in old tree.shoots {
    shoot = tree.shoot(id)
    shoot == Shoot { ..was, wire: shoot.wire, has_wire_marks: shoot.has_wire_marks }
      and has_aged_wire(was, shoot, tree.season)
  }

  now = tree.season
  tree.revise((_, shoot) => unwound_if_set(shoot, now))
}

fn unwound_if_set(take shoot: Shoot, now: Size) -> Shoot {
  if shoot.wire is some(wire) and now - wire.since >= seasons_a_year {
    if radius(shoot.wood) - radius(wire.wood) >= biting_growth { shoot.has_wire_marks = true }
    shoot.wire = none
  }

  shoot
}
