import ../rules/samples { Chore, forked, maple, tended }

test "the shears find the nearest branch within reach, and never the base" {
  // The trunk forks 60 mm up, and its branch passes through (26, 75).
  figure = Figure(forked(), :overhead)
  expect [15.0, 45.0, 75.0, 105.0].map(y => figure.branch_near(Point { x: -3.0, y }, 5.0))
    == [none, 1, 2, 3]
  expect figure.branch_near(Point { x: 14.0, y: 72.0 }, 20.0) == 4
  expect figure.branch_near(Point { x: 6.0, y: 75.0 }, 20.0) == 2
  expect figure.branch_near(Point { x: -5.5, y: 75.0 }, 5.0) == 2
  expect figure.branch_near(Point { x: -5.6, y: 75.0 }, 5.0) is none
}

test "a figure has every shoot, and pointing at any finds a branch whose wood is there" (
  chores: List<Chore>,
) {
  tree = tended(maple, chores)
  figure = Figure(tree, :overhead)
  expect figure.pieces.map(it => it.id) == tree.ids()
  expect figure.pieces.all(it => it.shoot == tree.shoot(it.id))
  for piece in figure.pieces[1..] {
    spot = piece.from.part_way(piece.to, 0.5)
    id = figure.branch_near(spot, 1.0)
    expect figure.pieces.first_where(it => it.id == id) is some(found)
      and spot.distance_to_line(found.from, found.to) <= found.to_radius
  }
}

test "what's seen to fall is just the branches that were cut" {
  cuttings = Figure(forked(), :overhead).branches(forked(), [3, 4])
  expect cuttings.map(figure => figure.pieces.map(it => it.id)) == [[3], [4, 5]]
}
