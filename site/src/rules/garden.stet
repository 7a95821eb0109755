// The real tree, and all that can happen to it.
import json { Json }
import ./care { Care }
import ./future { Plan, aged, forecast, horizon, worked }
import ./growth { grown }
import ./tree { Tree }

// How much of the keeper's time makes one of the tree's seasons.
pub const season_length = 6h

// `counted_until` is how much of that time has been turned into seasons.
pub type Garden { pub readonly tree: Tree, pub care: Care, counted_until: Moment? = none }
  // However many seasons pass, wood that has scars stays on the tree, and so do they.
  claim every method except [replant, carry_out] { keeps_scarred_wood(old @tree, @tree) }

pub Garden is Json

spec fn keeps_scarred_wood(before: Tree, after: Tree) -> Bool {
  every id, was in before.shoots {
    was.scars.is_empty() or after.shoots.get(id)?.scars == was.scars
  }
}

pub fn Garden.new(take tree: Tree) -> Garden { Garden { tree, care: Care {} } }

pub fn Garden.replant(edit self, take tree: Tree) {
  claim identical(self, Garden { ..old self, tree: old tree })

  @tree = tree
}

// The claims on the next three functions add up to a promise: carry out a plan and let n seasons
// pass, and the tree is the one at n in the plan's preview.

// This only reads the garden, so it can't change the tree.
pub fn Garden.preview(self, plan: Plan) -> List<Tree> {
  claim result.size == 1 + 3 * 4  // Today, and each season of three years.
  claim every n in 0..=horizon { identical(result[n], aged(worked(@tree, plan), @care, n)) }

  forecast(@tree, plan, @care)
}

pub fn Garden.carry_out(edit self, plan: Plan) {
  claim identical(self, Garden { ..old self, tree: worked(old @tree, plan) })

  @tree = worked(@tree, plan)
}

pub fn Garden.pass_seasons(edit self, count: Size) {
  claim identical(self, Garden { ..old self, tree: aged(old @tree, old @care, count) })

  for season in 0..count {
    invariant identical(self, Garden { ..old self, tree: aged(old @tree, old @care, season) })

    @tree = grown(@tree, @care)
  }
}

// Lets the seasons pass that are due since the last visit, and returns how many there were.
pub fn Garden.come_back(edit self, now: Moment) -> Size {
  claim identical(@tree, aged(old @tree, old @care, result)) and @care == old @care

  // Each whole six hours brings a season, and the hours that are left over count toward the next.
  claim if old @counted_until is some(since) and since.ms() <= now.ms() {
    result == min((now.ms() - since.ms()) / 6h.ms(), 12)
      and @counted_until is some(until)
      and now.ms() - until.ms() == (now.ms() - since.ms()) % 6h.ms()
  }

  // However long the keeper is away, the tree grows no further than a preview could show.
  claim result <= horizon

  // No season passes on a first visit, or before its time, or because a clock was set back.
  claim result == 0
    or (old @counted_until is some(since) and now.ms() - since.ms() >= result * season_length.ms())

  // Nothing is left owing, so coming back again at once changes nothing.
  claim @counted_until is some(until) and 0 <= now.ms() - until.ms() < season_length.ms()

  away_ms = max(now.ms() - (@counted_until else now).ms(), 0)
  count = min(away_ms / season_length.ms(), horizon)
  @pass_seasons(count)

  // Hours that don't make a whole season are kept, so that frequent visits don't stop the clock.
  @counted_until = now - Duration.from_ms(away_ms % season_length.ms())
  count
}
