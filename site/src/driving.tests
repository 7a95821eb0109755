// Helpers for the page's tests.
import json
import test_tabs { BrowserTab, TestColor, css, open_blank_tab, open_tab, wait }
import ./paint/camera { Camera, stage_bounds }
import ./rules/garden { Garden }
import ./rules/keepsake { Keepsake }
import ./rules/layout { Layout }
import ./rules/nursery { young_tree }
import ./rules/plan { Plan }
import ./rules/point { Point }
import ./rules/tree { Tree }

pub fn first_garden() -> Garden { Garden(young_tree(2)) }

pub fn saved_garden(tab: BrowserTab) -> Garden {
  text = tab.stored(:local, "garden") else return first_garden()
  json.try_decode<Garden>(text) else panic("the saved garden can't be read")
}

pub fn saved_keepsake(tab: BrowserTab, key: Str) -> Keepsake? {
  file = try tab.stored_file("gallery/{key}")
  json.try_decode<Keepsake>(file.text())
}

pub fn camera_of(tab: BrowserTab) -> Camera {
  box = tab.bounding_box(css(".scene"))
  garden = saved_garden(tab)
  bounds = stage_bounds(garden.tree, garden.preview(Plan {})[12])
  Camera(bounds, box.width, box.height)
}

// Where a point of the tree's world is on the stage.
pub fn pixel_of(tab: BrowserTab, point: Point) -> Point { camera_of(tab).to_pixel(point) }

pub fn color_on(tab: BrowserTab, canvas: Str, point: Point) -> TestColor {
  pixel = pixel_of(tab, point)
  tab.color_at(css(canvas), pixel.x, pixel.y)
}

// In the first tree, the lowest branch starts with this shoot, and the one above it with the next.
pub const low_branch = 14
pub const second_branch = 18

// The keys that reach some of the first tree's branches, from nothing chosen.
pub const to_low = "up up up right"
pub const to_lows_end = "{to_low} up up"
pub const to_second = "up up up up up up up right"
pub const to_third = "up up up up up up up up up up right"

// Presses each of these keys in turn, on the tree.
pub fn press_keys(tab: BrowserTab, keys: Str) {
  tab.focus(css(".stage"))
  for key in keys.words() { tab.press(key) }
}

pub fn mark_cut(tab: BrowserTab, way: Str) { press_keys(tab, "s {way} m") }

pub fn mark_wire(tab: BrowserTab, way: Str, degrees: Int) {
  press_keys(tab, "w {way}")
  tab.type("Bend", "{degrees}")
  tab.click("Mark it")
}

pub const three_marks = Plan.cut(low_branch + 2).marked(22, :cut).marked(second_branch, :wire(30))

// Makes those marks, in any order.
pub fn mark_three(tab: BrowserTab, order: [Int] = [0, 1, 2]) {
  for i in order {
    if i == 2 { mark_wire(tab, to_second, 30) } else { mark_cut(tab, [to_lows_end, to_third][i]) }
  }
}

// Each future's title and figures.
pub fn futures_on(tab: BrowserTab) -> List<Text> {
  [".untouched", ".planned"].map(it => tab.texts(css("{it} h3, {it} dd")).join(", "))
}

// Those of the shapes in the gallery.
pub fn titles(tab: BrowserTab) -> List<Text> { tab.texts(css(".frame b")) }

pub fn listed(tab: BrowserTab) -> List<Text> { tab.texts(css(".plan .work")) }

// A point on a shoot that's well clear of the wood that it forks from.
pub fn spot_on(tree: Tree, id: Int) -> Point {
  pose = Layout(tree).pose(id)
  pose.from.part_way(pose.to, 0.8)
}

pub fn point_to(tab: BrowserTab, point: Point) {
  pixel = pixel_of(tab, point)
  tab.point_at(css(".stage"), pixel.x, pixel.y)
}

pub fn hover_over(tab: BrowserTab, id: Int) { point_to(tab, spot_on(saved_garden(tab).tree, id)) }

pub fn click_on(tab: BrowserTab, id: Int) {
  hover_over(tab, id)
  tab.pointer_down()
  tab.pointer_up()
}

// Without the weather, a long wait has no frames to draw.
pub fn open_still_tab() -> BrowserTab {
  tab = open_tab("/")
  tab.set_reduced_motion(true)
  tab
}

pub fn open_with(garden: Garden) -> BrowserTab {
  tab = open_blank_tab()
  tab.store(:local, "garden", json.encode(garden))
  tab.visit("/")
  tab
}

// All the text that a tab's browser has saved, by its key.
pub fn saved_by(tab: BrowserTab) -> Map<Text, Text> {
  Map.of(tab.stored_keys(:local), key => (key, tab.stored(:local, key) else panic("it's listed")))
}

// Opens a still tab in a browser that has saved that text.
pub fn open_on(saved: Map<Text, Text>, browser: Str) -> BrowserTab {
  tab = open_blank_tab(browser: browser)
  tab.set_reduced_motion(true)
  for key, text in saved { tab.store(:local, key, text) }
  tab.visit("/")
  tab
}

pub fn hide_for(tab: BrowserTab, time: Duration) {
  tab.hide()
  wait(time)
  tab.show()
}

// Presses a key, and holds it down until it has repeated so many times.
pub fn hold_key(tab: BrowserTab, key: Str, repeats: Int) {
  tab.key_down(key)
  for _ in 0..repeats { tab.key_repeat(key) }
  tab.key_up(key)
}
