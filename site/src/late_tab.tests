// A tab that's so busy that it hasn't heard of another's change. To have it read old saves, it's
// put in a browser of its own, and what it writes there is passed on afterward.
import json
import test_tabs { BrowserTab, css, wait }
import ./driving {
  futures_on, garden_slot, hide_for, hover_over, listed, only_garden, open_on, plant, press_keys,
  saved_by,
}
import ./rules/calendar { date_of }
import ./rules/garden { Garden }
import ./rules/samples { forked }

with test_tabs

fn shown_on(tab: BrowserTab) -> List<Text> {
  tab.texts(css(".date, .facts, .assumption")) + listed(tab) + futures_on(tab)
}

type Change = cut | wire | mark | season | care | new_tree

fn make_change(tab: BrowserTab, change: Change) {
  match change {
    :cut => press_keys(tab, "up up enter")
    :wire => press_keys(tab, "w up . enter")
    :mark => press_keys(tab, "up up m")
    :season => press_keys(tab, "n")
    :care => tab.click("Rich")
    :new_tree => plant(tab, :pine)
  }
}

// All that a keeper can do at a tab without asking for a change.
type Visit = come | point | stay | leave | reload

fn make_visit(tab: BrowserTab, visit: Visit) {
  match visit {
    :come => tab.show()
    :point => hover_over(tab, 4)
    :stay => wait(5m)
    :leave => tab.hide()
    :reload => tab.reload()
  }
}

// Makes each visit in the late tab, and expects that the other goes on showing the same garden.
fn expect_no_change(tab: BrowserTab, late: BrowserTab, visits: [Visit]) {
  shown = shown_on(tab)
  for visit in visits {
    was = saved_by(late)
    make_visit(late, visit)
    for key, text in saved_by(late) {
      if was.get(key) != text { tab.store(:local, key, text) }
    }

    expect shown_on(tab) == shown
  }

  tab.reload()
  expect shown_on(tab) == shown
}

fn open_late_tab() -> BrowserTab {
  open_on(only_garden(json.encode(Garden(forked()))), browser: "late")
}

test "no visit to a late tab takes back any change, or upsets the hours left over" {
  set_time_limit(240s)
  late = open_late_tab()
  late.hide()

  // After 17 hours, both tabs bring two seasons. Either way, five hours are left over.
  wait(each(5h, 17h))
  change = each(Change.all)
  tab = open_on(saved_by(late), browser: "prompt")
  make_change(tab, change)
  var garden = garden_slot(tab).without_time()
  expect_no_change(tab, late, [:come, :point, :stay, :leave, :come, :reload, :leave])

  hide_for(tab, 1h)
  expect tab.is_visible(date_of(garden.tree.season + if change == :new_tree { 0 } else { 1 }))
  hide_for(tab, 5h)
  garden.pass_seasons(1)
  expect garden_slot(tab).without_time() == garden
}

test "nor does leaving it take back the seasons that a return has brought in another" {
  set_time_limit(120s)

  // The device sleeps, so the late tab saves nothing, and isn't told that the keeper has gone.
  late = open_late_tab()
  asleep = saved_by(late)
  wait(13h)
  for key, text in asleep { late.store(:local, key, text, is_heard: false) }
  tab = open_on(asleep, browser: "prompt")
  expect tab.is_visible("Autumn, year 1")
  expect_no_change(tab, late, [:leave])
  hide_for(tab, 5h)
  expect tab.is_visible("Winter, year 1")
}
