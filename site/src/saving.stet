// The garden, as the browser keeps it for all of its tabs. rules/saves.stet says why that takes
// three slots, and app.stet says who may save to them.
import storage
import ./bench
import ./rules/garden { Garden }
import ./rules/nursery { young_tree }
import ./rules/saves { CheckIn, Saves }
import ./rules/time { Time }

// Everyone starts with the same tree, which was chosen for its looks.
const first_seed = 2

live garden_slot = storage.slot(
  "garden",
  Garden(young_tree(first_seed)),
  on.outside_change: bench.let_go_if_changed(),
)

// This is only a spare copy, so a change is still saved if there's no room for it.
live last_change_slot = storage.slot<Garden?>(
  "last work",
  none,
  shows_notice: false,
  on.outside_change: bench.let_go_if_changed(),
)

live check_in_slot = storage.slot<CheckIn?>("check-in", none)

live all_slots = Saves {
  garden: @garden_slot.value,
  last_change: @last_change_slot.value,
  check_in: @check_in_slot.value,
}

// The garden as this tab last heard of it. That will do for showing, but may be out of date.
pub live last_heard = @all_slots.added_up()

// Whether the first tree is standing in for a saved one that can't be read.
pub live is_unreadable = @garden_slot.is_unreadable

// The garden as the browser has it now, which is what anything that's saved has to be made from.
pub fn read_afresh() -> Garden {
  @garden_slot.read_again()
  @last_change_slot.read_again()
  @check_in_slot.read_again()
  @last_heard
}

pub fn save_change(changed: Garden) {
  numbered = @all_slots.numbered(changed)
  @garden_slot.set(numbered)
  @last_change_slot.set(numbered)
}

pub fn save_seasons(aged: Garden) { @garden_slot.set(aged) }
pub fn save_time(time: Time) { @check_in_slot.set(@all_slots.check_in_for(time)) }
