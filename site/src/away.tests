// Seasons come from time away, and never from time at the page.
import json
import random
import test_tabs { BrowserTab, css, open_tab, wait }
import ./driving {
  click_on, first_garden, garden_slot, hide_for, low_branch, only_garden, open_on, open_still_tab,
  open_with, plant, saved_by, three_marks,
}
import ./rules/garden { Garden }
import ./rules/growth { grown }
import ./rules/plan { Plan }
import ./rules/samples { forked }

with test_tabs

fn date_on(tab: BrowserTab) -> Text { tab.texts(css(".date")).join("") }

test "three days at the page bring no season at the next look away, or at a reload" {
  set_time_limit(120s)
  tab = open_still_tab()
  wait(72h)
  click_on(tab, low_branch)
  tab.click("Cut it")
  if each(true, false) { hide_for(tab, 5s) } else { tab.reload() }
  expect date_on(tab) == "Autumn, year 7" and not tab.has_text(css("body"), "Welcome back")
}

test "hours left over are kept through a long stay, whether the page was hidden or closed" {
  set_time_limit(120s)
  is_closed = each(true, false)
  var tab = open_still_tab()
  expect tab.is_visible("A season passes for every six hours away")
  for (stay, away, date) in [(0h, 4h, "Autumn"), (20h, 1h, "Autumn"), (0h, 90m, "Winter")] {
    wait(stay)
    if is_closed {
      tab.close()
      wait(away)
      tab = open_still_tab()
    } else {
      hide_for(tab, away)
    }

    expect date_on(tab) == "{date}, year 7"
  }
}

test "a hidden tab doesn't count the time that's spent at another" {
  set_time_limit(120s)
  first = open_still_tab()
  first.hide()
  second = open_still_tab()
  wait(30h)
  second.hide()
  first.show()
  expect date_on(first) == "Autumn, year 7" and date_on(second) == "Autumn, year 7"
}

test "not even the minutes since a check-in count, whichever tab hears of a switch first" {
  var front = open_still_tab()
  hide_for(front, 6h - 30s)
  front.hide()
  var other = open_still_tab()
  other.hide()
  front.show()
  for _ in 0..3 {
    wait(4m)
    other.show()
    front.hide()
    (front, other) = (other, front)
    expect date_on(front) == "Autumn, year 7"
  }

  hide_for(front, 30s)
  expect date_on(front) == "Winter, year 7"
}

test "a stay and then months away bring the tree that the cut's preview showed" {
  tab = open_still_tab()
  click_on(tab, low_branch)
  tab.click("Cut it")
  wait(10h)
  tab.close()
  wait(2000h)
  later = open_tab("/")
  expect date_on(later) == "Autumn, year 10"
  expect garden_slot(later).tree == first_garden().preview(Plan.cut(low_branch))[12]
}

test "leaving keeps the tree and the chosen branch, even for a stay at another tab" {
  first = open_still_tab()
  click_on(first, low_branch)
  first.hide()
  second = open_still_tab()
  wait(20m)
  second.close()
  first.show()
  expect first.is_enabled("Cut it") and garden_slot(first).tree == first_garden().tree

  // Nor does it matter that the care was changed here in between.
  first.click("Rich")
  first.hide()
  third = open_still_tab()
  expect first.is_enabled("Cut it")
  third.click("Lean")
  expect first.is_disabled("Cut it")
}

test "a browser that's killed counts from its last check-in, at most five minutes before" {
  tab = open_still_tab()
  wait(10h + 4m)
  left_on_disk = saved_by(tab)
  tab.close()
  (away, date) = each((6h - 5m, "Autumn, year 7"), (6h, "Winter, year 7"))
  wait(away)
  expect date_on(open_on(left_on_disk, browser: "restarted")) == date
}

test "a garden from before check-ins counts all the hours since it was last counted" {
  // A test's clock starts just after nine, which is 13 hours later.
  tree = json.encode(first_garden().tree)
  text = `{"tree":` + tree + `,"care":{},"counted_until":"2027-02-28T20:00:00Z"}`
  tab = open_on(only_garden(text))
  expect date_on(tab) == "Spring, year 8"
  expect garden_slot(tab).tree == first_garden().preview(Plan {})[2]
  hide_for(tab, 5h)
  expect date_on(tab) == "Summer, year 8"
}

test "a garden whose time was only saved with it keeps its marks, and counts just the time away" {
  set_time_limit(120s)
  (tree, plan) = (json.encode(first_garden().tree), json.encode(three_marks))
  time = `"counted_until":"2027-02-28T20:00:00Z","set_back_ms":0,"left_over_ms":0`
  text = `{"tree":` + tree + `,"care":{},"plan":` + plan + `,` + time + `,"is_attended":false}`
  var front = open_on(only_garden(text))
  expect date_on(front) == "Spring, year 8" and garden_slot(front).plan == three_marks
  front.hide()
  var other = open_still_tab()
  for _ in 0..4 {
    wait(5h)
    other.hide()
    front.show()
    (front, other) = (other, front)
    expect date_on(other) == "Spring, year 8"
  }

  hide_for(other, 5h)
  expect date_on(other) == "Summer, year 8"
}

test "a new tree starts with no hours left over" {
  tab = open_still_tab()
  hide_for(tab, 5h)
  plant(tab, :pine)
  wait(1h)
  hide_for(tab, 5h + 59m)
  expect date_on(tab) == "Summer, year 8"
  hide_for(tab, 1m)
  expect date_on(tab) == "Autumn, year 8"
}

test "a stay brings no season while there's no room to save the time" {
  tab = open_still_tab()
  tab.set_storage_full(true)
  wait(7h)
  hide_for(tab, 5s)
  expect date_on(tab) == "Autumn, year 7"
}

// A browser may tell either of two tabs first that the keeper has gone from one to the other.
type Move = stay | hide | close | reload | leave_for_other | come_to_other_first | reopen_other

test "however the keeper comes and goes between two tabs, seasons come from just the time away" {
  set_time_limit(180s)
  var dice = random.new(each(0..3)), minutes_away = 0
  var other = open_with(Garden(forked()), screen: :still)
  other.hide()
  var front = open_still_tab()
  for _ in 0..30 {
    (move, minutes) = (Move.all[dice.below(Move.all.size)], dice.below(8 * 60))
    match move {
      :stay => wait(1m * minutes)
      :hide => hide_for(front, 1m * minutes)
      :close => {
        front.close()
        wait(1m * minutes)
        front = open_still_tab()
      }
      :reload => front.reload()
      :leave_for_other => {
        front.hide()
        other.show()
      }
      :come_to_other_first => {
        other.show()
        front.hide()
      }
      :reopen_other => {
        front.hide()
        wait(1m * minutes)
        other.close()
        other = open_still_tab()
      }
    }

    if move is :hide | :close | :reopen_other { minutes_away += minutes }
    if move is :leave_for_other | :come_to_other_first | :reopen_other {
      (front, other) = (other, front)
    }

    expect garden_slot(front).tree.season == minutes_away / (6 * 60)
    expect date_on(front) == date_on(other)
  }
}

test "seasons pass while the tab is hidden, and the chosen branch is let go" {
  tab = open_tab("/")
  click_on(tab, low_branch)
  hide_for(tab, 5h)
  expect tab.texts(css(".date")) == ["Autumn, year 7"] and tab.is_enabled("Cut it")
  hide_for(tab, 26h)
  expect tab.is_visible("Welcome back. Your tree has grown for 1 year and 1 season.")
  expect tab.texts(css(".date")) == ["Winter, year 8"] and tab.is_disabled("Cut it")
}

test "after months away, two tabs that open find the three years that were previewed" {
  tab = open_tab("/")
  click_on(tab, low_branch)
  tab.click("Cut it")
  tab.close()
  wait(2000h)
  (first, second) = (open_tab("/"), open_tab("/"))
  expect garden_slot(first).tree == first_garden().preview(Plan.cut(low_branch))[12]
  expect second.texts(css(".date")) == ["Autumn, year 10"]
}

test "a new tree doesn't grow for the days that the page was open before it was planted" {
  tab = open_still_tab()
  wait(75h)
  plant(tab, :pine)
  for (hours, date) in [(5, "Summer, year 8"), (1, "Autumn, year 8")] {
    hide_for(tab, 1h * hours)
    expect tab.texts(css(".date")) == [date]
  }
}
