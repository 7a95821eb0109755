// A busy tab may save before it has heard of another's save, and a browser can't stop that. So the
// garden is saved in three parts, and nothing but work writes over the last work.
import json { Json }
import ./garden { Garden }
import ./time { Time }

// How the time has moved on since the garden was saved with `from`.
pub data CheckIn { from: Time, to: Time }
pub CheckIn is Json

pub data Saves {
  // Saved by work, and by a return that brings seasons.
  garden: Garden,
  // Saved only by work.
  last_work: Garden?,
  // Saved by every other return, and by staying and leaving.
  check_in: CheckIn?,
}

// A garden that has no number was saved by an older page, or stands in for one that can't be read.
fn Saves.newest(self) -> read Garden {
  if @last_work is some(work) and @garden.work_number is some(known) {
    if work.work_number is some(number) and number > known { return work }
  }

  @garden
}

fn Saves.work_number(self) -> Size {
  max(@garden.work_number else 0, @last_work?.work_number else 0)
}

// The garden that the parts add up to.
pub fn Saves.current(self) -> Garden {
  var garden = copy @newest()
  garden.work_number = @work_number()
  if @check_in is some(check_in) and check_in.from == garden.time.value {
    garden.time.value = check_in.to
  }

  garden
}

// What to save once the time has moved on to this.
pub fn Saves.check_in_for(self, time: Time) -> CheckIn {
  CheckIn { from: @newest().time.value, to: time }
}

// What to save once work has made this garden.
pub fn Saves.numbered(self, take garden: Garden) -> Garden {
  garden.work_number = @work_number() + 1
  garden
}

spec fn Saves.shows(self, garden: Garden) -> Bool {
  shown = @current()
  identical(shown.tree, garden.tree)
    and shown.care == garden.care
    and identical(shown.plan, garden.plan)
}

// Whether a return may have made this garden from those saves, as far as its number tells.
spec fn is_returned_from(saves: Saves, garden: Garden) -> Bool {
  garden.work_number == saves.current().work_number
}

// One tab saves work. Another hasn't heard of it, and saves any check-in, and perhaps a return.
pub proof fn a_late_visit_undoes_no_work(
  heard: Saves,
  worked: Garden,
  late: Garden,
  check_in: CheckIn?,
) {
  require is_returned_from(heard, late)
  require Size.of(heard.work_number() + 1) is not none  // Otherwise numbering the work panics.

  spec work = heard.numbered(worked)
  claim Saves { garden: work, last_work: work, check_in }.shows(worked)
  claim Saves { garden: late, last_work: work, check_in }.shows(worked)
}

// No check-in undoes a return's seasons, and nor does the work that came before it.
pub proof fn a_return_is_kept(saves: Saves, aged: Garden, check_in: CheckIn?) {
  require is_returned_from(saves, aged)
  claim Saves { ..saves, garden: aged, check_in }.shows(aged)
}

// A check-in that's made from the latest saves gives the garden its time, and changes nothing else.
pub proof fn a_check_in_is_kept(saves: Saves, time: Time) {
  spec after = Saves { ..saves, check_in: saves.check_in_for(time) }
  claim after.current().time.value == time and after.shows(saves.current())
}
