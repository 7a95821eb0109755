// The shapes that have been passed up, which are kept in the browser.
import storage
import ./rules/future { Plan }
import ./rules/garden { Garden }
import ./rules/keepsake { Keepsake, key_of, key_prefix }

live kept = storage.records<Keepsake>("gallery")

// The newest is first.
pub live keys = @kept.all.map((key, it) => (-it.number, copy key)).sorted().map(it => it.1)

live next_number = 1 + (@kept.all.map((_, it) => it.number).max() else 0)

pub fn get(key: Str) -> Keepsake? { @kept.all.get(key) }

// Records a choice between two plans. The one that's taken may have been passed up before, by
// someone who has since changed their mind.
pub fn record(garden: Garden, taken: Plan, passed_up: Plan) {
  @kept.set(key_of(garden, passed_up), Keepsake(garden, taken, passed_up, @next_number))
  prefix = key_prefix(garden.tree, taken)
  for key in @keys.filter(it => it.starts_with(prefix)) { @kept.remove(key) }
}

pub fn record_given_up(garden: Garden) {
  @kept.set("given up {key_of(garden, :wait)}", Keepsake {
    tree: garden.tree,
    sun: garden.care.sun,
    road: :given_up,
    decided_in: garden.tree.season,
    number: @next_number,
  })
}

pub fn forget(key: Str) { @kept.remove(key) }
