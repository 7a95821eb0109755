// Seasons come from time away, and never from time at the page.
import random
import test_tabs { BrowserTab, css, open_tab, wait }
import ./driving { click_on, low_branch, open_with, saved_garden }
import ./rules/garden { Garden }
import ./rules/samples { forked }

with test_tabs

// Without the weather, a long wait has no frames to draw.
fn open_still_tab() -> BrowserTab {
  tab = open_tab("/")
  tab.set_reduced_motion(true)
  tab
}

fn date_on(tab: BrowserTab) -> Text { tab.texts(css(".date")).join("") }

test "three days at the page bring no season at the next look away, or at a reload" {
  set_time_limit(120s)
  tab = open_still_tab()
  wait(72h)
  click_on(tab, low_branch)
  tab.click("Cut it")
  if each(true, false) {
    tab.hide()
    wait(5s)
    tab.show()
  } else {
    tab.reload()
  }

  expect date_on(tab) == "Autumn, year 7" and not tab.has_text(css("body"), "Welcome back")
}

// A browser may tell either of two tabs first that the keeper has gone from one to the other.
type Move = stay | hide | close | reload | leave_for_other | come_to_other_first | reopen_other

test "however the keeper comes and goes between two tabs, seasons come from just the time away" {
  set_time_limit(180s)
  var dice = random.new(each(0..3)), minutes_away = 0
  var other = open_with(Garden(forked()))
  other.set_reduced_motion(true)
  other.hide()
  var front = open_still_tab()
  for _ in 0..30 {
    (move, minutes) = (Move.all[dice.below(Move.all.size)], dice.below(8 * 60))
    match move {
      :stay => wait(1m * minutes)
      :hide => {
        front.hide()
        wait(1m * minutes)
        front.show()
      }
      :close => {
        front.close()
        wait(1m * minutes)
        front = open_still_tab()
      }
      :reload => front.reload()
      :leave_for_other => {
        front.hide()
        other.show()
      }
      :come_to_other_first => {
        other.show()
        front.hide()
      }
      :reopen_other => {
        front.hide()
        wait(1m * minutes)
        other.close()
        other = open_still_tab()
      }
    }

    if move is :hide | :close | :reopen_other { minutes_away += minutes }
    if move is :leave_for_other | :come_to_other_first | :reopen_other {
      (front, other) = (other, front)
    }

    expect saved_garden(front).tree.season == minutes_away / (6 * 60)
    expect date_on(front) == date_on(other)
  }
}
