// A shape that the tree might have had, as it's kept in the gallery.
import json { Json }
import ./care { Sun }
import ./future { aged, horizon }
import ./garden { Garden }
import ./plan { Plan }
import ./tree { Tree }
import ./work { Work, worked }

// What would have had to be different.
pub table Road | title: Str {
  uncut        | "Had you not cut it"
  unwired      | "Had you not wired it"
  cut          | "Had you cut it"
  wired        | "Had you wired it"
  given_up     | "The tree you gave up"
  unplanned    | "Had you not carried out a plan"
  planned      | "Had you carried out a plan"
}

Road is Json

// The tree as it stood, and the work that was done or passed up.
pub data Origin { tree: Tree, plan: Plan }
Origin is Json

// `decided_in` is a season of the tree's. A later keepsake has a higher `number`. A tree that was
// given up has no `origin`, and nor has a shape from before there were plans.
pub data Keepsake {
  tree: Tree,
  sun: Sun,
  road: Road,
  decided_in: Size,
  number: Size,
  origin: Origin? = none,
}

pub Keepsake is Json

// The future that's given up by doing `taken` in place of `passed_up`.
pub fn Keepsake.new(garden: Garden, taken: Plan, passed_up: Plan, number: Size) -> Keepsake {
  // It's the tree that would really have grown in three years, had that plan been carried out.
  claim identical(result.tree, aged(worked(garden.tree, passed_up), garden.care, 12))
  claim result.decided_in == garden.tree.season and result.sun == garden.care.sun
  claim result.origin is some(origin) and identical(origin.tree, garden.tree)

  work = if passed_up.marks.is_empty() { taken } else { passed_up }
  Keepsake {
    tree: garden.preview(passed_up)[horizon],
    sun: garden.care.sun,
    road: road_not_taken(Work(garden.tree, taken), Work(garden.tree, passed_up)),
    decided_in: garden.tree.season,
    number,
    origin: Origin { tree: garden.tree, plan: work.without_idle(garden.tree) },
  }
}

table road_not_taken(taken: Work, passed_up: Work) -> Road {
  _              | :cut(_)        => :cut
  _              | :wire(_, _)    => :wired
  _              | :several(_, _) => :planned
  :several(_, _) | :wait          => :unplanned
  :wire(_, _)    | :wait          => :unwired
  _              | :wait          => :uncut
}

// The tree that leaves the pot, just as it is.
pub fn Keepsake.given_up(garden: Garden, number: Size) -> Keepsake {
  Keepsake {
    tree: garden.tree,
    sun: garden.care.sun,
    road: :given_up,
    decided_in: garden.tree.season,
    number,
  }
}

// Its road's title, with the counts if that's about a plan.
pub fn Keepsake.title(self) -> Text {
  if @road is :planned | :unplanned and @origin is some(origin) {
    return "{@road.title} of {origin.plan.tally(origin.tree)}"
  }

  @road.title
}
