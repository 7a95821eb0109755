// Giving up the tree for a new one, which only takes the pot once the gallery has saved the old.
import ./bench
import ./gallery
import ./notices { warn }
import ./rules/garden { Garden }
import ./rules/tree { Tree }
import ./saving

pub action plant(take young: Tree) {
  skip if running

  // If the tree changes while it's being hung, it's hung as it now is instead.
  loop {
    seen = copy bench.garden
    if not await gallery.record_given_up(seen) { break }
    if replace_tree(seen, young) { return }
    if bench.garden.tree.has_grown_from(seen.tree) { gallery.forget_given_up(seen) }
  }

  warn("Your tree couldn’t be saved in the gallery, so it’s still in its pot.")
}

// Returns false, and does nothing, unless the pot still has the tree that was hung.
fn replace_tree(hung: Garden, young: Tree) -> Bool {
  bench.let_go()
  var latest = saving.read_afresh()
  if latest.tree != hung.tree { return false }
  latest.replant(young, Clock.now())
  saving.save_change(latest)
  true
}
