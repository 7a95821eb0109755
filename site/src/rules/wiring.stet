// Wire bends a branch, and holds it for a year while the wood sets.
import ./aging { has_same_shoots }
import ./calendar { seasons_a_year }
import ./layout { radius }
import ./tree { Shoot, Tree, Wire }

// One wire covers this many shoots, and they share the bend.
const wire_span = 4

// A wire leaves its mark on wood whose radius grows by this many millimeters under it.
const biting_growth = 0.5

// The shoots that a wire would be wound round, following the thickest at each fork.
fn wired_run(tree: Tree, branch: Int) -> List<Int> {
  var run: List<Int> = [branch]
  while run.size < wire_span {
    next = tree.children(run[run.size - 1]).max_by(id => tree.shoot(id).wood) else break
    if tree.shoot(next).wire is not none { break }
    run.push(next)
  }

  run
}

// How many degrees a branch can be bent either way. Thick wood is stiff, and a branch that already
// has a wire has to set first.
pub fn most_bend(tree: Tree, branch: Int) -> Size {
  if not tree.is_branch(branch) or tree.shoot(branch).wire is not none { return 0 }
  (90.0 - 4.0 * radius(tree.shoot(branch).wood)).to_int_clamped(10, 80)
}

// Bends a branch clockwise by `degrees`, or as far as it will go.
pub fn bend(edit tree: Tree, branch: Int, degrees: Int) {
  // Wiring neither adds a shoot nor takes one away.
  claim every id: Int { tree.shoots.has(id) == (old tree).shoots.has(id) }

  limit = most_bend(tree, branch)
  var left = degrees.clamp(-limit, limit)
  if left == 0 { return }
  run = wired_run(tree, branch)
  for i, id in run {
    shoot = tree.shoot(id)
    turn = left / (run.size - i)
    left -= turn
    wire = Wire { since: tree.season, wood: shoot.wood }
    tree.put(id, Shoot { ..shoot, turn: (shoot.turn + turn + 180).floor_mod(360) - 180, wire })
  }
}

// Takes off each wire that has been on for a year. The bend stays.
pub fn unwind_set_wires(edit tree: Tree) {
  claim has_same_shoots(old tree, tree)

  now = tree.season
  tree.revise((_, shoot) => unwound_if_set(shoot, now))
}

fn unwound_if_set(take shoot: Shoot, now: Size) -> Shoot {
  if shoot.wire is some(wire) and now - wire.since >= seasons_a_year {
    if radius(shoot.wood) - radius(wire.wood) >= biting_growth { shoot.has_wire_marks = true }
    shoot.wire = none
  }

  shoot
}
