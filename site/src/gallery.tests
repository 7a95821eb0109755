import json
import test_tabs { css, open_tab, role }
import ./driving {
  click_on, first_garden, garden_slot, has_crown, hide_for, hover_over, low_branch, mark_cut,
  mark_three, open_still_tab, press_keys, saved_keepsake, second_branch, three_marks, titles,
  to_low, to_third,
}
import ./paint/camera { Camera }
import ./paint/figure { Figure }
import ./paint/tags { tag_center }
import ./rules/keepsake { Keepsake, Origin }
import ./rules/plan { Plan }
import ./rules/shape_keys { key_of, key_prefix }

with test_tabs

test "every kind of choice hangs the other future in the gallery, with the newest first" {
  set_time_limit(120s)
  tab = open_tab("/")
  expect tab.is_visible("Gallery (0)") and tab.has_text(css(".gallery"), "will hang here")
  for choice in ["Leave it", "Wait for winter"] {
    click_on(tab, if choice == "Leave it" { low_branch } else { 3 })
    tab.click(choice)
  }

  click_on(tab, low_branch)
  tab.click("Cut it")
  tab.click("Wire")
  for (bend, choice) in [("10", "Leave it"), ("-10", "Wire it")] {
    click_on(tab, second_branch)
    tab.type("Bend", bend)
    tab.click(choice)
  }

  tab.reload()
  expect tab.texts(css(".frame")) == [
    "Had you not wired it Japanese maple · Winter, year 7",
    "Had you wired it Japanese maple · Winter, year 7",
    "Had you not cut it Japanese maple · Winter, year 7",
    "Had you cut it Japanese maple · Autumn, year 7",
    "Had you cut it Japanese maple · Autumn, year 7",
  ]
  expect tab.is_visible("Gallery (5)")
}

test "only pointing at a branch, or waiting with none chosen, passes nothing up" {
  tab = open_tab("/")
  hover_over(tab, low_branch)
  tab.click("Wait for winter")
  expect titles(tab) == []
}

test "a cut that's passed up twice hangs once, and comes down if it's made after all" {
  tab = open_tab("/")
  for _ in 0..2 {
    click_on(tab, low_branch)
    tab.click("Leave it")
  }

  expect titles(tab) == ["Had you cut it"]
  click_on(tab, low_branch)
  tab.click("Cut it")
  expect titles(tab) == ["Had you not cut it"]
}

test "a cut that's passed up under two suns hangs twice, and both come down if it's made after all" {
  tab = open_tab("/")
  for sun in ["Left", "Right"] {
    tab.click(sun)
    click_on(tab, low_branch)
    tab.click("Leave it")
  }

  expect titles(tab) == ["Had you cut it", "Had you cut it"]
  tab.click("Rich")
  click_on(tab, low_branch)
  tab.click("Cut it")
  expect titles(tab) == ["Had you not cut it"]
}

test "a shape whose key is from before keys had the care still hangs, and comes down as it did" {
  tab = open_tab("/")
  garden = first_garden()
  for id in [1, low_branch] {
    keepsake = json.encode(Keepsake(garden, Plan {}, Plan.cut(id), id))
    tab.store_file("gallery/{key_prefix(garden.tree, Plan.cut(id))}", keepsake.bytes)
  }

  tab.reload()
  expect titles(tab) == ["Had you cut it", "Had you cut it"]

  // The number of this branch is how the other's starts.
  click_on(tab, 1)
  tab.click("Cut it")
  expect titles(tab) == ["Had you not cut it", "Had you cut it"]
}

test "a shape opens beside today's tree, and can be taken down" {
  tab = open_tab("/")
  click_on(tab, 3)
  tab.click("Cut it")
  tab.click("Gallery (1)")
  expect has_crown(tab, "A bonsai")
  tab.click(css(".frame"))
  expect tab.texts(css("figcaption")) == [
    "As it stood, marked for 1 cut",
    "Passed up: autumn, year 10",
    "Your tree today: autumn, year 7",
  ]
  expect has_crown(tab, "The shape you passed up") and not has_crown(tab, "Your tree today")
  expect has_crown(tab, "The tree as it stood")
  tab.click("Close")
  expect titles(tab).size == 1
  tab.click(css(".frame"))
  tab.click("Take it down")
  tab.reload()
  expect titles(tab) == []
}

test "a shape stays open through an absence, beside the tree as it has grown" {
  tab = open_still_tab()
  press_keys(tab, "{to_low} l")
  tab.click(css(".frame"))
  hide_for(tab, 12h)
  expect tab.texts(css("dialog h2, figcaption")) == [
    "Had you cut it in autumn, year 7",
    "As it stood, marked for 1 cut",
    "Passed up: autumn, year 10",
    "Your tree today: spring, year 8",
  ]
}

test "a plan's shape opens with the tree as it stood, and a tag on each branch that counted" {
  set_time_limit(120s)
  tab = open_still_tab()
  mark_three(tab)
  mark_cut(tab, "{to_third} up")
  tab.click(each("Carry out the plan", "Pass it up"))
  tab.reload()
  tab.click(css(".frame"))
  expect tab.texts(css("figcaption"))[0] == "As it stood, marked for 2 cuts and 1 wire"

  (picture, stood) = (role(:img, "The tree as it stood"), Figure(first_garden().tree, :overhead))
  box = tab.bounding_box(picture)
  key = key_of(first_garden(), if titles(tab)[0].contains(" not ") { Plan {} } else { three_marks })
  shape = saved_keepsake(tab, key) else panic("the shape isn't saved")
  expect shape.origin == Origin { tree: first_garden().tree, plan: three_marks }
  camera = Camera(
    stood.bounds
      .joined(Figure(shape.tree, :overhead).bounds)
      .joined(Figure(garden_slot(tab).tree, :overhead).bounds),
    box.width,
    box.height,
  )
  greens = three_marks.marks.keys().map(id => {
    center = camera.to_pixel(tag_center(stood.pieces[id], 1.0 / camera.scale))
    tab.color_at(picture, center.x + 6.5, center.y).g
  })

  expect greens == [0x6a, 0x6a, 0xc5]
}

test "a shape from before there were plans opens as it did, and comes down for a plan of that cut" {
  tab = open_still_tab()
  tree = json.encode(first_garden().preview(Plan.cut(low_branch))[12])
  tab.store_file(
    "gallery/{key_of(first_garden(), Plan.cut(low_branch))}",
    (`{"tree":` + tree + `,"sun":"overhead","road":"cut","decided_in":26,"number":1}`).bytes,
  )
  tab.reload()
  tab.click(css(".frame"))
  expect tab.texts(css("dialog h2, figcaption")) == [
    "Had you cut it in autumn, year 7",
    "Passed up: autumn, year 10",
    "Your tree today: autumn, year 7",
  ]
  expect not tab.is_visible("Mark it again")
  tab.click("Close")
  mark_cut(tab, to_low)
  tab.click("Carry out the plan")
  expect titles(tab) == ["Had you not cut it"]
}

test "a long gallery is shown a dozen at a time" {
  set_time_limit(120s)
  tab = open_tab("/")
  tab.set_frame_rate(4)
  for _ in 0..13 {
    click_on(tab, 3)
    tab.click(css(".almanac button"))
  }

  expect titles(tab).size == 12
  tab.click("Show older shapes")
  expect tab.texts(css(".frame small"))[12] == "Japanese maple · Autumn, year 7"
}

test "shapes that can't be read are reported, and kept" {
  tab = open_tab("/")
  tab.store_file("gallery/torn", `{"tree":`.bytes)
  tab.reload()
  expect tab.texts(css(".gallery > p")) == ["The gallery couldn’t be read."]
  expect tab.is_visible("Gallery unreadable")
  click_on(tab, low_branch)
  tab.click("Leave it")
  expect tab.texts(css(".gallery > p")) == ["1 more shape couldn’t be read."]
  expect tab.is_visible("Gallery (1)") and tab.stored_file("gallery/torn") is not none
}
