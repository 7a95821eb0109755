// The real tree, and all that can happen to it.
import json { Json }
import ./care { Care }
import ./future { Plan, aged, forecast, horizon, worked }
import ./growth { grown }
import ./tree { Tree }

pub type Garden { pub readonly tree: Tree, pub care: Care }
pub Garden is Json

pub fn Garden.new(take tree: Tree) -> Garden { Garden { tree, care: Care {} } }

// The claims on the next three functions add up to a promise: carry out a plan and let n seasons
// pass, and the tree is the one at n in the plan's preview.

// This only reads the garden, so it can't change the tree.
pub fn Garden.preview(self, plan: Plan) -> List<Tree> {
  claim result.size == horizon + 1
  claim every n in 0..=horizon { identical(result[n], aged(worked(@tree, plan), @care, n)) }

  forecast(@tree, plan, @care)
}

pub fn Garden.carry_out(edit self, plan: Plan) {
  claim identical(self, Garden { ..old self, tree: worked(old @tree, plan) })

  @tree = worked(@tree, plan)
}

pub fn Garden.pass_seasons(edit self, count: Size) {
  claim identical(self, Garden { ..old self, tree: aged(old @tree, old @care, count) })

  for season in 0..count {
    invariant identical(self, Garden { ..old self, tree: aged(old @tree, old @care, season) })

    @tree = grown(@tree, @care)
  }
}
