// What the ends of a tree send back toward its roots. Tips send a hormone that keeps buds asleep,
// and leaves send the sugar that builds wood.
import ./tree { Tree, base, descends }

// How much of a signal arrives at each joint on the way back, starting with the sender's own. The
// last amount is what arrives at all the rest.
pub type Falloff = List<u8> where not it.is_empty()

// What arrives at `to` of a signal that has already come `steps` joints to get to `from`.
pub spec fn arriving(tree: Tree, from: Int, to: Int, falloff: Falloff, steps: Int) -> Int {
  require steps >= 0
  decreases max(from, 0)
  claim result >= 0
  claim if to > from { result == 0 }

  // A signal only reaches the wood that's behind its sender.
  claim if not descends(tree, from, to) { result == 0 }
  claim if falloff.size == 1 and descends(tree, from, to) { result == falloff[0] }

  shoot = tree.shoots.get(from) else return 0
  if from == to { return Int(falloff[min(steps, falloff.size - 1)]) }
  if from == base { 0 } else { arriving(tree, shoot.parent, to, falloff, steps + 1) }
}

pub type Flow { totals: Map<Int, Int> }

pub fn Flow.at(self, id: Int) -> Int { @totals.get(id) else 0 }

// Adds up what arrives at each joint from all of the senders.
pub fn Flow.new(tree: Tree, senders: [Int], falloff: Falloff) -> Flow {
  claim every id: Int {
    result.at(id) == senders.sum(sender => arriving(tree, sender, id, falloff, 0))
  }

  var flow = Flow { totals: Map() }
  for sender in senders { flow.send(tree, sender, falloff) }

  flow
}

fn Flow.send(edit self, tree: Tree, sender: Int, falloff: Falloff) {
  claim every id: Int {
    @at(id) == old @at(id) + arriving(tree, sender, id, falloff, 0)
  }

  var joint = sender, steps = 0
  loop {
    invariant steps >= 0
    invariant every id: Int {
      @at(id) + arriving(tree, joint, id, falloff, steps)
        == old @at(id) + arriving(tree, sender, id, falloff, 0)
    }

    shoot = tree.shoots.get(joint) else return
    @totals.get_or_insert(joint, 0) += falloff[min(steps, falloff.size - 1)]
    if joint == base { return }
    joint = shoot.parent
    steps += 1
  }
}
