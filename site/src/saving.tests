// What the page keeps in the browser's storage.
import json
import test_tabs { css, open_tab, wait }
import ./driving {
  first_garden, hide_for, listed, low_branch, mark_cut, open_on, open_still_tab, press_keys,
  saved_by, to_low, to_third,
}
import ./rules/plan { Plan }

with test_tabs

// All that's saved if Low is cut at `start`, and the keeper is away for four hours, stays for one
// and leaves. It's written out, since people's browsers hold text like this.
fn saved_after_a_cut(start: Moment) -> Map<Text, Text> {
  tree = json.encode(first_garden().preview(Plan.cut(low_branch))[0])
  rest = `"care":{"sun":"overhead","feed":"lean"},"plan":{"marks":[]}`
  from = `"counted_until":"` + "{start}" + `","set_back_ms":0,"left_over_ms":0,"is_attended":true`
  to = `"counted_until":"`
    + "{start + 1h}"
    + `","set_back_ms":0,"left_over_ms":14400000,"is_attended":false`

  var saved = Map<Text, Text>()
  saved["garden"] = `{"tree":` + tree + `,` + rest + `,` + from + `,"work_number":1}`
  saved["last work"] = saved["garden"]
  saved["check-in"] = `{"from":{` + from + `},"to":{` + to + `}}`
  saved["last shape"] = "{start.ms() + 1}"
  saved
}

test "a cut, an absence and a stay are saved as just that text" {
  start = Clock.now()
  tab = open_still_tab()
  press_keys(tab, "{to_low} enter")
  hide_for(tab, 4h)
  wait(1h)
  tab.hide()
  expect saved_by(tab) == saved_after_a_cut(start)
}

test "that text opens with its cut, and with the hours that were left over" {
  left_at = Clock.now() - (1h + 59m)
  tab = open_on(saved_after_a_cut(left_at - 5h))
  expect tab.texts(css(".date")) == ["Autumn, year 7"] and tab.has_text(css(".facts"), "· 1 scar")
  hide_for(tab, 1m)
  expect tab.texts(css(".date")) == ["Winter, year 7"]
}

test "a spare copy that can't be read loses nothing, and brings no notice" {
  earlier = open_still_tab()
  press_keys(earlier, "{to_low} enter")
  mark_cut(earlier, to_third)
  var saved = saved_by(earlier)
  earlier.close()
  saved["last work"] = `{"tree":`
  tab = open_on(saved)
  expect tab.has_text(css(".facts"), "· 1 scar") and listed(tab) == ["Cut 28 shoots"]
  expect tab.texts(css(".toasts")).all(it => it.is_blank())
  tab.click("Carry out the plan")
  tab.reload()
  expect tab.has_text(css(".facts"), "· 2 scars")
}

test "a save that can't be read gives a fresh tree" {
  tab = open_tab("/")
  tab.store(:local, "garden", `{"tree":{"shoots":{},"next_id":0}}`)
  tab.reload()
  expect tab.texts(css(".date")) == ["Autumn, year 7"]
  expect tab.is_visible("Your saved tree couldn’t be read, so this is a new one.")
}

test "when the browser has no room to save, the tree can still be tended, and the page says so" {
  tab = open_tab("/")
  tab.set_storage_full(true)
  tab.click("Wait for winter")
  tab.click("Wait for spring")
  expect tab.texts(css(".date")) == ["Spring, year 8"]
  expect tab.is_visible("Your changes couldn't be saved on this device.")
}
