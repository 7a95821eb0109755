// The page's state: the saved garden, and what its keeper has in hand.
import storage
import ./paint/figure { Figure }
import ./rules/care { Feed, Sun }
import ./rules/garden { Garden }
import ./rules/nursery { young_tree }

// Everyone starts with the same tree, which was chosen for its looks.
const first_seed = 2

live saved = storage.slot("garden", Garden(young_tree(first_seed)))

pub live garden = @saved.value
pub live today = Figure(@garden.tree, @garden.care.sun)

pub fn wait_a_season() { @saved.change(it => it.pass_seasons(1)) }

pub fn move_sun(sun: Sun) { @saved.change(it => it.care.sun = sun) }
pub fn change_feed(feed: Feed) { @saved.change(it => it.care.feed = feed) }
