// A busy tab may save before it has heard of another's save, and a browser can't stop that. So the
// garden is saved in three parts, and nothing but a change writes over the last change. A change is
// whatever the keeper asks for: a cut, wire or mark, a season, other care or a new tree.
import json { Json }
import ./garden { Garden }
import ./time { Time }

// How the time has moved on since the garden was saved with `from`.
pub data CheckIn { from: Time, to: Time }
pub CheckIn is Json

pub data Saves {
  // Saved by a change, and by a return that brings seasons.
  garden: Garden,
  // Saved only by a change.
  last_change: Garden?,
  // Saved by every other return, and by staying and leaving.
  check_in: CheckIn?,
}

// A garden that has no number was saved by an older page, or stands in for one that can't be read.
fn Saves.newest(self) -> read Garden {
  if @last_change is some(changed) and @garden.change_number is some(known) {
    if changed.change_number is some(number) and number > known { return changed }
  }

  @garden
}

fn Saves.change_number(self) -> Size {
  max(@garden.change_number else 0, @last_change?.change_number else 0)
}

// The garden that the parts add up to.
pub fn Saves.added_up(self) -> Garden {
  var garden = copy @newest()
  garden.change_number = @change_number()
  if @check_in is some(check_in) and check_in.from == garden.time.value {
    garden.time.value = check_in.to
  }

  garden
}

// What to save once the time has moved on to this.
pub fn Saves.check_in_for(self, time: Time) -> CheckIn {
  CheckIn { from: @newest().time.value, to: time }
}

// What to save once a change has made this garden.
pub fn Saves.numbered(self, take garden: Garden) -> Garden {
  garden.change_number = @change_number() + 1
  garden
}

spec fn Saves.shows(self, garden: Garden) -> Bool {
  shown = @added_up()
  identical(shown.tree, garden.tree)
    and shown.care == garden.care
    and identical(shown.plan, garden.plan)
}

// Whether a return may have made this garden from those saves, as far as its number tells.
spec fn is_returned_from(saves: Saves, garden: Garden) -> Bool {
  garden.change_number == saves.added_up().change_number
}

// One tab saves a change. Another hasn't heard of it, and saves any check-in, and perhaps a return.
pub proof fn a_late_visit_undoes_no_change(
  heard: Saves,
  changed: Garden,
  late: Garden,
  check_in: CheckIn?,
) {
  require is_returned_from(heard, late)
  require Size.of(heard.change_number() + 1) is not none  // Otherwise numbering the change panics.

  spec saved = heard.numbered(changed)
  claim Saves { garden: saved, last_change: saved, check_in }.shows(changed)
  claim Saves { garden: late, last_change: saved, check_in }.shows(changed)
}

// No check-in undoes a return's seasons, and nor does the change that came before it.
pub proof fn a_return_is_kept(saves: Saves, aged: Garden, check_in: CheckIn?) {
  require is_returned_from(saves, aged)
  claim Saves { ..saves, garden: aged, check_in }.shows(aged)
}

// A check-in that's made from the latest saves gives the garden its time, and changes nothing else.
pub proof fn a_check_in_is_kept(saves: Saves, time: Time) {
  spec after = Saves { ..saves, check_in: saves.check_in_for(time) }
  claim after.added_up().time.value == time and after.shows(saves.added_up())
}
