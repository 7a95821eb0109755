// The keeper's coming, staying and leaving. rules/time.stet says which of their hours count.
import browser
import widgets/toasts
import ./bench
import ./notices { tell, warn }
import ./rules/calendar { span_of }
import ./rules/time { check_in_interval }
import ./saving

// Whether this tab is showing and has the focus.
var is_at_page = false

// Whether a return has only just changed the preview under the keeper's eyes.
pub live is_preview_new = let_preview_be_seen.running

task welcome_back {
  var was_in_view = false
  loop {
    if Window.is_visible() and document.has_focus() { catch_up(was_in_view) } else { leave() }
    was_in_view = Window.is_visible()
    await Window.wait_for(["visibilitychange", "focus"])
  }
}

task see_off {
  loop {
    await Window.wait_for(["blur", "pagehide"])
    leave()
  }
}

// It starts over if the tab that the keeper came from is late to save that they've gone.
task keep_checking_in {
  run while @is_at_page
  restart on saving.last_heard.time.value.is_attended

  loop {
    check_in()
    await sleep(check_in_interval)
  }
}

fn leave() {
  if replace(edit @is_at_page, false) { check_in() }
}

fn check_in() {
  time = saving.read_afresh().time.value
  saving.save_time(time.checked_in(Clock.now(), @is_at_page))
}

fn catch_up(was_in_view: Bool) {
  if replace(edit @is_at_page, true) { return }
  var latest = saving.read_afresh()
  if saving.is_unreadable {
    warn("Your saved tree couldn’t be read, so this is a new one.")
  }

  was = copy latest.plan
  seasons = latest.arrive(Clock.now())
  if seasons > 0 or saving.is_unreadable {
    saving.save_seasons(latest)
  } else {
    saving.save_time(latest.time.value)
  }

  if seasons == 0 { return }
  bench.let_go()
  toasts.show("Welcome back. Your tree has grown for {span_of(seasons)}.", duration: 8s)
  tell(latest.plan.news_since(was))
  if was_in_view { let_preview_be_seen() }
}

// The click that gives the window the focus may bring seasons. It mustn't also decide the plan,
// since it was aimed at the preview from before them.
action let_preview_be_seen() {
  restart if running

  await sleep(1s)
}
