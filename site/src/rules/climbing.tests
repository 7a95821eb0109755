import ./samples { any_tree, forked, tree_of }

test "steps go out along the wood, across a fork and back, and stop at the ends" {
  steps: List<Step> = [:inward, :inward, :outward, :next, :outward, :outward, :inward, :previous]
  var at: Int? = none, path = List<Int?>()
  for step in steps {
    at = climb(forked(), at, step)
    path.push(at)
  }

  expect path == [1, 1, 2, 4, 5, 5, 4, 2]
}

expect climb(tree_of([]), none, :outward) is none

test "a step always ends on a branch" (picks: List<u8>, steps: List<Step>) {
  tree = any_tree([0] + picks)
  var at: Int? = none
  for step in steps {
    at = climb(tree, at, step)
    expect at is some(id) and tree.is_branch(id)
  }
}
