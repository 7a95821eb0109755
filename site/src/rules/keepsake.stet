// A shape that the tree might have had, as it's kept in the gallery.
import json { Json }
import ./care { Care, Feed, Sun }
import ./future { aged, horizon }
import ./garden { Garden }
import ./genes { mixed }
import ./plan { Mark, Plan }
import ./tree { Tree }
import ./wiring { most_stepped_bend }
import ./work { worked }

// What would have had to be different.
pub table Road | title: Str {
  uncut        | "Had you not cut it"
  unwired      | "Had you not wired it"
  cut          | "Had you cut it"
  wired        | "Had you wired it"
  given_up     | "The tree you gave up"
  unplanned    | "Had you not carried out a plan"
  planned      | "Had you carried out a plan"
}

Road is Json

// The tree as it stood, and the work that was done or passed up.
pub data Origin { tree: Tree, plan: Plan }
Origin is Json

// `decided_in` is a season of the tree's. A later keepsake has a higher `number`. A tree that was
// given up has no `origin`, and nor has a shape from before there were plans.
pub data Keepsake {
  tree: Tree,
  sun: Sun,
  road: Road,
  decided_in: Size,
  number: Size,
  origin: Origin? = none,
}

pub Keepsake is Json

// The future that's given up by doing `taken` in place of `passed_up`.
pub fn Keepsake.new(garden: Garden, taken: Plan, passed_up: Plan, number: Size) -> Keepsake {
  // It's the tree that would really have grown in three years, had that plan been carried out.
  claim identical(result.tree, aged(worked(garden.tree, passed_up), garden.care, 12))
  claim result.decided_in == garden.tree.season and result.sun == garden.care.sun
  claim result.origin is some(origin) and identical(origin.tree, garden.tree)

  work = if passed_up.marks.is_empty() { taken } else { passed_up }
  Keepsake {
    tree: garden.preview(passed_up)[horizon],
    sun: garden.care.sun,
    road: road_not_taken(Work(garden.tree, taken), Work(garden.tree, passed_up)),
    decided_in: garden.tree.season,
    number,
    origin: Origin { tree: garden.tree, plan: work.without_idle(garden.tree) },
  }
}

// Its road's title, with the counts if that's about a plan.
pub fn Keepsake.title(self) -> Text {
  if @road is :planned | :unplanned and @origin is some(origin) {
    return "{@road.title} of {origin.plan.tally(origin.tree)}"
  }

  @road.title
}

// The work that was passed up, unless this is another kind of shape, or too old to have kept it.
pub fn Keepsake.work_passed_up(self) -> read Origin? {
  if @road is :cut | :wired | :planned and @origin is some(origin) { origin } else { none }
}

// A cut needs its branch. A bend needs one with no wire on, and stops at the end of the slider.
spec fn is_put_back(was: Mark?, now: Mark?, tree: Tree, id: Int) -> Bool {
  limit = most_stepped_bend(tree, id)
  match was {
    some(:cut) if tree.is_branch(id) => now == :cut
    some(:wire(bend)) if bend != 0 and tree.is_branch(id) and tree.shoot(id).wire is none =>
      now is some(:wire(degrees)) and degrees == max(-limit, min(bend, limit))
    else => now is none
  }
}

// The marks of that work, as far as they could be made by hand on this tree.
pub fn Keepsake.marks_for(self, tree: Tree) -> Plan {
  claim if @road is :cut | :wired | :planned
      and @origin is some(origin)
      and tree.has_grown_from(origin.tree) {
    every id: Int {
      is_put_back(origin.plan.marks.get(id), result.marks.get(id), tree, id)
    }
  } else {
    result.marks.is_empty()
  }

  // It never marks other wood that happens to have the same id, or a bend that would do nothing.
  claim every id, mark in result.marks {
    tree.is_branch(id)
      and (mark == :cut or (mark != :wire(0) and tree.shoot(id).wire is none))
      and @origin is some(origin)
      and origin.plan.marks.has(id)
      and if origin.tree.shoots.get(id) is some(was) { tree.shoot(id).gene == was.gene }
  }

  work = @work_passed_up() else return Plan {}
  if not tree.has_grown_from(work.tree) { return Plan {} }

  // A branch that has a wire on allows no bend, so it can't be marked for one.
  var plan = work.plan.fitted_to(tree)
  plan.marks.retain((_, mark) => mark != :wire(0))
  plan
}

// What the keeper should be told, if those marks aren't all of that work.
pub fn Keepsake.shortfall_on(self, tree: Tree) -> List<Text> {
  work = @work_passed_up() else return []
  if not tree.has_grown_from(work.tree) {
    return ["This shape is of an earlier tree, so it can’t be marked on yours."]
  }

  plan = @marks_for(tree)
  gone = work.plan.marks.count((id, _) => not tree.is_branch(id))
  wired = work.plan.marks.size - plan.marks.size - gone
  var news = List<Text>()
  if gone > 0 {
    subject = gone.with_noun("branch is", "branches are")
    news.push("{subject} no longer on your tree, and can’t be marked.")
  }

  if wired > 0 {
    subject = wired.with_noun("branch has", "branches have")
    news.push("{subject} a wire on, and can’t be bent until it comes off.")
  }

  news + plan.news_since(Plan { marks: work.plan.marks.filter((id, _) => plan.marks.has(id)) })
}

// What a plan does to a tree. Keys are made from its JSON, so that mustn't change.
type Work =
  | wait
  | cut(branch: Int)
  | wire(branch: Int, degrees: Int)
  | several(List<Int>, List<(Int, Int)>)

Work is Json

fn Work.new(tree: Tree, plan: Plan) -> Work {
  (cuts, wires) = (plan.cuts(tree), plan.bends(tree))
  match (cuts[..], wires[..]) {
    ([], []) => :wait
    ([branch], []) => :cut(branch)
    ([], [(branch, degrees)]) => :wire(branch, degrees)
    else => :several(cuts, wires)
  }
}

table road_not_taken(taken: Work, passed_up: Work) -> Road {
  _              | :cut(_)        => :cut
  _              | :wire(_, _)    => :wired
  _              | :several(_, _) => :planned
  :several(_, _) | :wait          => :unplanned
  :wire(_, _)    | :wait          => :unwired
  _              | :wait          => :uncut
}

// A key has all that decides a future, so each hangs once, and none takes another's place.
pub fn key_of(garden: Garden, plan: Plan) -> Text {
  with_care(key_prefix(garden.tree, plan), garden.care)
}

// Every key that this plan for this tree can hang under. The oldest shapes' keys have no care.
pub fn all_keys_of(tree: Tree, plan: Plan) -> List<Text> {
  prefix = key_prefix(tree, plan)
  cares = Sun.all.flat_map(sun => Feed.all.map(feed => Care { sun, feed }))
  cares.map(care => with_care(prefix, care)) + [prefix]
}

fn with_care(prefix: Str, care: Care) -> Text { "{prefix} {care.sun.name} {care.feed.name}" }

// How the keys of this plan for this tree start, whatever the care.
pub fn key_prefix(tree: Tree, plan: Plan) -> Text {
  var hash: u32 = 0
  for byte in json.encode(tree).bytes { hash = mixed(hash, byte) }
  "{tree.season} {hash} {json.encode(Work(tree, plan))}"
}
