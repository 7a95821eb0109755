import ../rules/care { Care }
import ../rules/future { forecast }
import ../rules/plan { Plan }
import ../rules/samples { forked }

fn ghosts_of(plan: Plan, seasons: Int) -> Ghosts {
  planned = Figure(forecast(forked(), plan, Care {})[seasons], :overhead)
  baseline = Figure(forecast(forked(), Plan {}, Care {})[seasons], :overhead)
  Ghosts(Figure(forked(), :overhead), planned, baseline, [1])
}

// Where each piece grows from, which unlike its id is the same in both futures.
fn parents(pieces: [Piece]) -> List<Int> { pieces.map(it => it.shoot.parent).sorted() }

test "at first, the only ghost of a cut is the branch that it takes" {
  ghosts = ghosts_of(Plan.cut(4), 0)
  expect ghosts.baseline.map(it => it.id) == [4, 5]
  expect ghosts.planned.is_empty() and ghosts.common.is_empty()
  expect ghosts.buds == [Point { x: 0.0, y: 60.0 }]
}

test "a season later, each new shoot is in the ghost of the future that has it" {
  ghosts = ghosts_of(Plan.cut(4), 1)
  expect parents(ghosts.planned) == [0, 1]
  expect parents(ghosts.baseline) == [1, 4, 5]
  expect parents(ghosts.common) == [3]
}

test "a wired branch is in both ghosts, since it's in two places" {
  ghosts = ghosts_of(Plan.wire(4, 60), 0)
  expect ghosts.planned.map(it => it.id) == [4, 5] and ghosts.baseline.map(it => it.id) == [4, 5]
}

test "a shoot that a wire moves by more than 6 mm is in both ghosts" {
  // Shoot 5 is 30 mm long, so its end moves 5.2 mm for 10 degrees, and 7.8 mm for 15.
  expect ghosts_of(Plan.wire(5, 10), 0).planned.is_empty()
  expect ghosts_of(Plan.wire(5, 15), 0).planned.map(it => it.id) == [5]
}

test "a bud is lit where it would be once its branch is wired" {
  bud = ghosts_of(Plan.wire(1, 60), 0).buds[0]

  // Three shoots share the bend, so the one that bears this bud leans by 20 degrees.
  expect bud.x.is_near(10.26, 0.01) and bud.y.is_near(58.19, 0.01)
}
