// A tree, as the shoots that it's made of, and what the shears do to it.
import json { Json }
import ./species { Species }

// The id of the lowest piece of the trunk, which stands in the soil.
pub const base = 0

pub type Percent = Int where 0 <= it <= 100

// The area of a cross-section, in hundredths of a square millimeter.
pub type Wood = Int where 0 <= it

// Degrees clockwise from the direction of a shoot's parent.
pub type Turn = Int where -180 <= it <= 180

// In millimeters. Nothing grows nearly this long, so this only turns away a damaged save.
pub type Length = Int where 0 <= it <= 200

// Where a branch was cut off. `turn` and `wood` are those of the branch that's gone.
pub data Scar { season: Size, turn: Turn, wood: Wood }
Scar is Json

// When a wire was put on, and how thick the wood was then.
pub data Wire { since: Size, wood: Wood }
Wire is Json

// One length of wood, from the end of its parent to the joint where the next ones start.
pub data Shoot {
  parent: Int,
  // All of a shoot's quirks come from its gene, so it grows alike in every future that has it.
  gene: u32,
  born: Size = 0,
  turn: Turn = 0,
  length: Length,
  wood: Wood = 100,
  vigor: Percent = 100,
  // A side shoot grew from its parent's bud, and any other carries on from its parent's tip.
  is_side: Bool = false,
  has_tip: Bool = false,
  // Whether a bud is asleep at its far end.
  has_bud: Bool = true,
  scars: List<Scar> = [],
  wire: Wire? = none,
  has_wire_marks: Bool = false,
}

Shoot is Json

// `season` counts from the tree's first spring. An id is never used twice.
pub type Tree {
  pub readonly shoots: Map<Int, Shoot>,
  pub readonly next_id: Int,
  pub season: Size = 0,
  pub readonly species: Species = :maple,
}
  // Every shoot is joined to the base, through shoots that are older than it.
  claim @shoots.has(base)
  claim every id, shoot in @shoots {
    id == base or (shoot.parent < id and @shoots.has(shoot.parent))
  }
  claim every id, _ in @shoots { base <= id < @next_id }

  // Only the shears can add a scar, or take one away with its branch. Other modules can only change
  // the shoots through these methods, so this binds any tool or season that's added later.
  claim every method except [cut] {
    every id, was in old @shoots {
      if @shoots.get(id) is some(shoot) { shoot.scars == was.scars } else { was.scars.is_empty() }
    }
  }

  claim every method {
    every id, shoot in @shoots { (old @shoots).has(id) or shoot.scars.is_empty() }
  }

pub Tree is Json

// A tree of just one shoot.
pub fn Tree.new(take trunk: Shoot, species: Species = :maple) -> Tree {
  var shoots = Map<Int, Shoot>()
  shoots[base] = trunk
  Tree { shoots, next_id: base + 1, species }
}

pub fn Tree.shoot(self, id: Int) -> read Shoot {
  require @shoots.has(id)

  @shoots.get(id) else panic("the tree has no such shoot")
}

// Every id, with each parent before its children.
pub fn Tree.ids(self) -> List<Int> { @shoots.keys().sorted() }

pub fn Tree.children(self, parent: Int) -> List<Int> {
  @ids().filter(id => id != base and @shoot(id).parent == parent)
}

// Leaves grow at the tips, and on wood that's under two years old.
pub fn Tree.is_leafy(self, shoot: Shoot) -> Bool { shoot.has_tip or @season - shoot.born < 8 }

// Joins a shoot to its parent, and returns its id.
pub fn Tree.attach(edit self, take shoot: Shoot) -> ignorable Int {
  require @shoots.has(shoot.parent)
  proved require shoot.scars.is_empty()

  @shoots[@next_id] = shoot
  @next_id += 1
  @next_id - 1
}

// Changes a shoot, which has to stay on the same parent and keep its scars.
pub fn Tree.put(edit self, id: Int, take shoot: Shoot) {
  require @shoots.has(id) and @shoot(id).parent == shoot.parent
  proved require @shoots.get(id)?.scars == shoot.scars

  @shoots[id] = shoot
}

// Changes every shoot. Each stays on the same parent, whatever `change` says.
pub fn Tree.revise(edit self, change: pure fn(Int, Shoot) -> Shoot) {
  claim @next_id == old @next_id and @season == old @season
  claim every id: Int { @shoots.has(id) == (old @shoots).has(id) }
  claim every id, was in old @shoots {
    @shoots.get(id) == Shoot { ..change(id, was), parent: was.parent }
  }

  for id, edit shoot in @shoots { shoot = Shoot { ..change(id, shoot), parent: shoot.parent } }
}

// Whether `id` is `branch` itself, or its child, or its child's child, and so on.
pub spec fn descends(tree: Tree, id: Int, branch: Int) -> Bool {
  decreases max(id, 0)
  claim if result { id >= branch and tree.shoots.has(branch) }

  shoot = tree.shoots.get(id) else return false
  id == branch or (id != base and descends(tree, shoot.parent, branch))
}

pub fn Tree.is_within(self, id: Int, branch: Int) -> Bool {
  claim result == descends(self, id, branch)

  var at = id
  loop {
    invariant descends(self, at, branch) == descends(self, id, branch)

    shoot = @shoots.get(at) else return false
    if at == branch { return true }
    if at == base { return false }
    at = shoot.parent
  }
}

// The base can't be cut or bent, so there's always a tree in the pot.
pub fn Tree.is_branch(self, id: Int) -> Bool { id != base and @shoots.has(id) }

// Whether this is `earlier`, as it was or at a later date. Every tree numbers its shoots in the
// same way, so it takes their genes to tell that an id means the same wood in both.
pub fn Tree.has_grown_from(self, earlier: Tree) -> Bool {
  @species == earlier.species
    and @season >= earlier.season
    and @next_id >= earlier.next_id
    and @shoots.all((id, shoot) => {
      id >= earlier.next_id or earlier.shoots.get(id)?.gene == shoot.gene
    })
}

// However many changes lie between them, a tree is still known by any of its earlier selves.
pub proof fn growth_adds_up(first: Tree, second: Tree, third: Tree) {
  require second.has_grown_from(first) and third.has_grown_from(second)
  claim third.has_grown_from(first)
}

// Whether `after` is `before` with this branch cut off, and no other change.
pub spec fn is_cut_from(before: Tree, after: Tree, branch: Int) -> Bool {
  if branch == base or not before.shoots.has(branch) { return identical(after, before) }
  taken = before.shoot(branch)

  // Exactly the branch and its descendants go, and the stump is always left.
  is_branch_gone = after.shoots.has(taken.parent) and every id: Int {
    after.shoots.has(id) == (before.shoots.has(id) and not descends(before, id, branch))
  }

  // What's left is untouched, apart from the shoot that bore the branch. That keeps its old scars,
  // and gains a bud and one scar, which has today's date and the branch's angle and thickness.
  is_rest_kept = every id, shoot in after.shoots {
    was = before.shoot(id)
    if id == taken.parent {
      shoot == Shoot { ..was, scars: shoot.scars, has_bud: true }
        and shoot.scars
          == was.scars + [Scar { season: before.season, turn: taken.turn, wood: taken.wood }]
    } else {
      shoot == was
    }
  }

  is_branch_gone
    and is_rest_kept
    and after.season == before.season
    and after.next_id == before.next_id
    and after.species == before.species
}

// Takes off a branch, and leaves a scar where it was, with a new bud at its rim. If there's no such
// branch, nothing happens.
pub fn Tree.cut(edit self, branch: Int) {
  claim is_cut_from(old self, self, branch)

  if not @is_branch(branch) { return }
  gone = copy @shoot(branch)
  whole = copy self
  @shoots.retain((id, _) => not whole.is_within(id, branch))
  if edit @shoots.get(gone.parent) is some(stump) {
    stump.scars.push(Scar { season: whole.season, turn: gone.turn, wood: gone.wood })
    stump.has_bud = true
  }
}

// Lets a dead twig fall, which leaves no scar. Nothing may be growing from it, and it can have
// no scar of its own.
pub fn Tree.drop_twig(edit self, twig: Int) {
  require @is_branch(twig)
  require @shoots.all((id, shoot) => id == base or shoot.parent != twig)
  proved require @shoots.get(twig) is some(shoot) and shoot.scars.is_empty()

  gone = @shoots.swap_remove(twig) else return
  if edit @shoots.get(gone.parent) is some(stump) and gone.is_side { stump.has_bud = true }
}
