// The shapes that have been passed up, which are kept in the browser.
import storage
import ./rules/garden { Garden }
import ./rules/keepsake { Keepsake, key_of, key_prefix }
import ./rules/plan { Plan }

// A save that takes longer than this is taken to have failed.
const saving_time = 5s

live kept = storage.records<Keepsake>("gallery")

// Until it's `:ready`, nobody knows how many shapes there are.
pub type Status = loading | unreadable | ready

pub live status: Status = if @kept.is_unavailable {
  :unreadable
} else if @kept.is_loading {
  :loading
} else if @kept.all.is_empty() and @damaged_count > 0 {
  :unreadable
} else {
  :ready
}

// How many shapes are saved, but can't be read. They're left where they are.
pub live damaged_count = @kept.unreadable.size

// The newest is first.
pub live keys = @kept.all.map((key, it) => (-it.number, copy key)).sorted().map(it => it.1)

live next_number = 1 + (@kept.all.map((_, it) => it.number).max() else 0)

pub fn get(key: Str) -> Keepsake? { @kept.all.get(key) }

// Records a choice between two plans. The one that's taken may have been passed up before, by
// someone who has since changed their mind.
pub fn record(garden: Garden, taken: Plan, passed_up: Plan) {
  @kept.set(key_of(garden, passed_up), Keepsake(garden, taken, passed_up, @next_number))
  prefix = key_prefix(garden.tree, taken)
  for key in @keys.filter(it => it.starts_with(prefix)) { @kept.remove(key) }
}

// Hangs a tree that's about to be given up. Returns true once it's on disk, and false, with
// nothing hung, if it can't be saved.
pub fn record_given_up(garden: Garden) -> Bool {
  key = "given up {key_of(garden, Plan {})}"
  @kept.set(key, Keepsake {
    tree: garden.tree,
    sun: garden.care.sun,
    road: :given_up,
    decided_in: garden.tree.season,
    number: @next_number,
  })

  // `has_failed` won't do here, since it may be left over from an earlier save.
  await race(() => await until @kept.is_saved, () => await sleep(saving_time))
  if @kept.is_saved { return true }
  @kept.remove(key)
  false
}

pub fn forget(key: Str) { @kept.remove(key) }
