// The shapes that have been passed up, which are kept in the browser. They're slow to read, so what
// a decision hangs or takes down mustn't depend on their having been read.
import storage
import ./rules/garden { Garden }
import ./rules/keepsake { Keepsake }
import ./rules/plan { Plan }
import ./rules/shape_keys { all_keys_of, given_up_key, key_of }

// A save that takes longer than this is taken to have failed.
const saving_time = 5s

live kept = storage.records<Keepsake>("gallery")
live last_number = storage.slot<Size>("last shape", 0, shows_notice: false)

// Until it's `:ready`, nobody knows how many shapes there are.
pub type Status = loading | unreadable | ready

pub live status: Status = if @kept.is_unavailable {
  :unreadable
} else if @kept.is_loading {
  :loading
} else if @kept.all.is_empty() and @damaged_count > 0 {
  :unreadable
} else {
  :ready
}

// How many shapes are saved, but can't be read. They're left where they are.
pub live damaged_count = @kept.unreadable.size

// The newest is first.
pub live keys = @kept.all.map((key, it) => (-it.number, copy key)).sorted().map(it => it.1)

// A number above every shape's. The last one is saved where it can be read at once. It may be
// missing or out of date, so a number is never less than the time in milliseconds either.
fn take_number() -> Size {
  highest = max(@kept.all.map((_, it) => it.number).max() else 0, Clock.now().ms())
  @last_number.change(it => it = max(it, highest) + 1)
  @last_number.value
}

pub fn get(key: Str) -> Keepsake? { @kept.all.get(key) }

// Records a choice between two plans. The one that's taken may have been passed up before, by
// someone who has since changed their mind.
pub fn record(garden: Garden, taken: Plan, passed_up: Plan) {
  @kept.set(key_of(garden, passed_up), Keepsake(garden, taken, passed_up, take_number()))
  for key in all_keys_of(garden.tree, taken) { @kept.remove(key) }
}

// Hangs a tree that's about to be given up. Returns true once it's on disk, and false, with
// nothing hung, if it can't be saved.
pub fn record_given_up(garden: Garden) -> Bool {
  @kept.set(given_up_key(garden), Keepsake.given_up(garden, take_number()))

  // Nothing is saved until the gallery has been read, so that time doesn't count.
  await until not @kept.is_loading

  // `has_failed` won't do here, since it may be left over from an earlier save.
  await race(() => await until @kept.is_saved, () => await sleep(saving_time))
  if @kept.is_saved { return true }
  forget_given_up(garden)
  false
}

pub fn forget_given_up(garden: Garden) { @kept.remove(given_up_key(garden)) }

pub fn forget(key: Str) { @kept.remove(key) }
