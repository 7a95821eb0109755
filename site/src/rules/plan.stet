// The cuts and wires that are marked on a tree, and which of them count.
import json { Json }
import ./sap { Flow }
import ./tree { Tree, base, descends }
import ./wiring { most_stepped_bend }

// A bend is in degrees clockwise.
pub type Mark = cut | wire(degrees: Int)
pub Mark is Json

// Each marked branch has one mark. A plan with none leaves the tree alone.
pub data Plan { marks: Map<Int, Mark> = Map() }
pub Plan is Json

pub fn Plan.cut(branch: Int) -> Plan { Plan {}.marked(branch, :cut) }
pub fn Plan.wire(branch: Int, degrees: Int) -> Plan { Plan {}.marked(branch, :wire(degrees)) }

pub fn Plan.marked(take self, branch: Int, mark: Mark) -> Plan {
  claim result.marks.get(branch) == mark
  claim every id: Int { id == branch or result.marks.get(id) == (old @marks).get(id) }

  @marks[branch] = mark
  self
}

// Whether a shoot is marked for cutting, or descends from a branch that is.
pub spec fn is_cut_off(tree: Tree, plan: Plan, id: Int) -> Bool {
  any branch, mark in plan.marks {
    mark == :cut and branch != base and descends(tree, id, branch)
  }
}

pub fn Plan.cuts_off(self, tree: Tree, id: Int) -> Bool {
  claim result == is_cut_off(tree, self, id)

  var at = id
  loop {
    invariant is_cut_off(tree, self, at) == is_cut_off(tree, self, id)

    shoot = tree.shoots.get(at) else return false
    if at == base { return false }
    if @marks.get(at) == :cut { return true }
    at = shoot.parent
  }
}

// A mark is idle if it's on wood that another mark cuts off.
pub fn Plan.is_idle(self, tree: Tree, id: Int) -> Bool {
  claim if tree.is_branch(id) {
    result == any other, mark in @marks {
      other != id and other != base and mark == :cut and descends(tree, id, other)
    }
  }

  not tree.is_branch(id) or @cuts_off(tree, tree.shoot(id).parent)
}

pub fn Plan.without_idle(self, tree: Tree) -> Plan {
  Plan { marks: @marks.filter((id, _) => not @is_idle(tree, id)) }
}

// The branches whose cuts count, each before any that's younger.
pub fn Plan.cuts(self, tree: Tree) -> List<Int> {
  claim every id: Int {
    result.has(id) == (@marks.get(id) == :cut and not @is_idle(tree, id))
  }

  claim every later in 0..result.size {
    every earlier in 0..later { result[earlier] < result[later] }
  }

  tree.ids().filter(id => @marks.get(id) == :cut and not @is_idle(tree, id))
}

// The branches whose wires count, in the same order.
pub fn Plan.wires(self, tree: Tree) -> List<Int> {
  claim every id: Int {
    result.has(id) == (@marks.get(id) is some(:wire(_)) and not @is_idle(tree, id))
  }

  claim every later in 0..result.size {
    every earlier in 0..later { result[earlier] < result[later] }
  }

  tree.ids().filter(id => @marks.get(id) is some(:wire(_)) and not @is_idle(tree, id))
}

// Each of those branches, with its bend.
pub fn Plan.bends(self, tree: Tree) -> List<(Int, Int)> {
  @wires(tree).map(id => (id, @bend_of(id)))
}

// A branch that isn't marked for a wire has no bend.
pub fn Plan.bend_of(self, id: Int) -> Int {
  if @marks.get(id) is some(:wire(degrees)) { degrees } else { 0 }
}

// Such as "2 cuts and 1 wire".
pub fn Plan.tally(self, tree: Tree) -> Text {
  counts = [(@cuts(tree).size, "cut"), (@wires(tree).size, "wire")].filter(it => it.0 > 0)
  counts.map(((count, noun)) => count.with_noun(noun, "{noun}s")).join(" and ")
}

// A mark as it's listed and drawn. `shoots` counts its branch and all that grows from that.
pub data Tag { key branch: Int, number: Int, mark: Mark, is_idle: Bool, shoots: Int }

// They're numbered from the oldest wood, so the order of marking doesn't show.
pub fn Plan.tags(self, tree: Tree) -> List<Tag> {
  sizes = Flow(tree, tree.ids(), [1])
  var tags = List<Tag>()
  for branch in tree.ids() {
    mark = @marks.get(branch) else continue
    is_idle = @is_idle(tree, branch)
    tags.push(Tag { branch, number: tags.size + 1, mark, is_idle, shoots: sizes.at(branch) })
  }

  tags
}

// Whether `after` has the marks of `before`, as far as this tree can still take them.
pub spec fn is_fitted_from(before: Plan, after: Plan, tree: Tree) -> Bool {
  every id: Int {
    limit = most_stepped_bend(tree, id)
    match before.marks.get(id) {
      some(:cut) if tree.is_branch(id) => after.marks.get(id) == :cut
      some(:wire(was)) if tree.is_branch(id) =>
        after.marks.get(id) is some(:wire(degrees)) and degrees == max(-limit, min(was, limit))
      else => not after.marks.has(id)
    }
  }
}

// A twig that has fallen loses its mark, and a bend shrinks to what its wood now allows.
pub fn Plan.fitted_to(take self, tree: Tree) -> Plan {
  claim is_fitted_from(old self, result, tree)

  @marks.retain((id, _) => tree.is_branch(id))
  for id, edit mark in @marks {
    if mark is :wire(degrees) {
      limit = most_stepped_bend(tree, id)
      mark = :wire(degrees.clamp(-limit, limit))
    }
  }

  self
}

// What the keeper should be told, once seasons have made this plan from the one that was marked.
pub fn Plan.news_since(self, was: Plan) -> List<Text> {
  fallen = was.marks.count((id, _) => not @marks.has(id))
  shrunk = was.marks.filter_map((id, mark) => match (mark, @marks.get(id)) {
    (:wire(from), some(:wire(to))) if from != to => some((from.abs(), to.abs()))
    else => none
  })

  var news = List<Text>()
  if fallen == 1 {
    news.push("A marked twig has fallen, and its mark went with it.")
  }

  if fallen > 1 {
    news.push("{fallen} marked twigs have fallen, and their marks went with them.")
  }

  if shrunk is [(from, to)] {
    news.push("The wood has thickened, so a marked bend shrank from {from}° to {to}°.")
  }

  if shrunk.size > 1 {
    news.push("The wood has thickened, so {shrunk.size} marked bends shrank.")
  }

  news
}
