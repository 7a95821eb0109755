// What a tree would become.
import ./calendar { seasons_a_year }
import ./care { Care }
import ./growth { grown }
import ./plan { Plan }
import ./tree { Tree }
import ./work { worked }

// How many seasons a preview looks ahead.
pub const horizon = 3 * seasons_a_year

// The tree after so many seasons of the same care.
pub spec fn aged(tree: Tree, care: Care, seasons: Int) -> Tree {
  decreases max(seasons, 0)

  if seasons <= 0 { tree } else { grown(aged(tree, care, seasons - 1), care) }
}

// The tree just after the plan, and then in each season up to the horizon.
pub fn forecast(tree: Tree, plan: Plan, care: Care) -> List<Tree> {
  claim result.size == horizon + 1
  claim every n in 0..=horizon { identical(result[n], aged(worked(tree, plan), care, n)) }

  var trees: List<Tree> = [worked(tree, plan)]
  for season in 0..horizon {
    invariant trees.size == season + 1
    invariant every n in 0..=season { identical(trees[n], aged(worked(tree, plan), care, n)) }

    trees.push(grown(trees[season], care))
  }

  trees
}

// It makes no difference whether seasons pass all at once or a few at a time.
pub proof fn ages_add_up(tree: Tree, care: Care, first: Int, second: Int) {
  require first >= 0 and second >= 0
  decreases second
  claim identical(aged(aged(tree, care, first), care, second), aged(tree, care, first + second))

  if second > 0 { ages_add_up(tree, care, first, second - 1) }
}
