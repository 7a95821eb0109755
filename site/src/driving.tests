// Helpers for the page's tests.
import json
import test_tabs { BrowserTab, TestColor, css, open_blank_tab, role, wait }
import ./paint/camera { Camera, stage_bounds }
import ./rules/garden { Garden }
import ./rules/keepsake { Keepsake }
import ./rules/layout { Layout }
import ./rules/nursery { young_tree }
import ./rules/plan { Plan }
import ./rules/point { Point }
import ./rules/species { Species }
import ./rules/tree { Tree }

pub fn first_garden() -> Garden { Garden(young_tree(2)) }

// A still screen has no weather, so a long wait has no frames to draw. A phone's is still too.
pub type Screen = moving | still | phone(width: Int, height: Int)

// Opens the page in a browser that has saved that text.
pub fn open_on(
  saved: Map<Text, Text>,
  screen: Screen = :still,
  browser: Str = "tab",
) -> BrowserTab {
  tab = open_blank_tab(browser: browser)
  if screen is :phone(width, height) {
    tab.add_touch_screen()
    tab.resize(width, height)
  }

  if screen != :moving { tab.set_reduced_motion(true) }
  for key, text in saved { tab.store(:local, key, text) }
  tab.visit("/")
  tab
}

// What a browser has saved, if that's only the text of a garden.
pub fn only_garden(text: Str) -> Map<Text, Text> { Map.of([text], it => ("garden", it)) }

pub fn open_with(garden: Garden, screen: Screen = :moving) -> BrowserTab {
  open_on(only_garden(json.encode(garden)), screen: screen)
}

pub fn open_still_tab() -> BrowserTab { open_on(Map()) }

// All the text that a tab's browser has saved, by its key.
pub fn saved_by(tab: BrowserTab) -> Map<Text, Text> {
  Map.of(tab.stored_keys(:local), key => (key, tab.stored(:local, key) else panic("it's listed")))
}

// Reads just the first of the three saves. It may lack the latest time, and if a late tab has
// written over it, the latest change.
pub fn garden_slot(tab: BrowserTab) -> Garden {
  text = tab.stored(:local, "garden") else return first_garden()
  json.try_decode<Garden>(text) else panic("the saved garden can't be read")
}

// Another tab saves this garden, and this one doesn't hear of it.
pub fn save_unheard(tab: BrowserTab, garden: Garden) {
  tab.store(:local, "garden", json.encode(garden), is_heard: false)
}

pub fn saved_keepsake(tab: BrowserTab, key: Str) -> Keepsake? {
  file = try tab.stored_file("gallery/{key}")
  json.try_decode<Keepsake>(file.text())
}

pub fn camera_of(tab: BrowserTab) -> Camera {
  box = tab.bounding_box(css(".scene"))
  garden = garden_slot(tab)
  bounds = stage_bounds(garden.tree, garden.preview(Plan {})[12])
  Camera(bounds, box.width, box.height)
}

// Where a point of the tree's world is on the stage.
pub fn pixel_of(tab: BrowserTab, point: Point) -> Point { camera_of(tab).to_pixel(point) }

pub fn color_on(tab: BrowserTab, canvas: Str, point: Point) -> TestColor {
  pixel = pixel_of(tab, point)
  tab.color_at(css(canvas), pixel.x, pixel.y)
}

// The shoots that start the first tree's three lowest branches, and the outer part of the lowest.
pub const low_branch = 14
pub const lows_end = 16
pub const second_branch = 18
pub const third_branch = 22

// The keys that reach each of those, from nothing chosen.
pub const to_low = "up up up right"
pub const to_lows_end = "{to_low} up up"
pub const to_second = "up up up up up up up right"
pub const to_third = "up up up up up up up up up up right"

// Presses each of these keys in turn, on the tree.
pub fn press_keys(tab: BrowserTab, keys: Str) {
  tab.focus(css(".stage"))
  for key in keys.words() { tab.press(key) }
}

pub fn mark_cut(tab: BrowserTab, way: Str) { press_keys(tab, "s {way} m") }

pub fn mark_wire(tab: BrowserTab, way: Str, degrees: Int) {
  press_keys(tab, "w {way}")
  tab.type("Bend", "{degrees}")
  tab.click("Mark it")
}

pub const three_marks =
  Plan.cut(lows_end).marked(third_branch, :cut).marked(second_branch, :wire(30))

// Makes those marks, in any order.
pub fn mark_three(tab: BrowserTab, order: [Int] = [0, 1, 2]) {
  for i in order {
    if i == 2 { mark_wire(tab, to_second, 30) } else { mark_cut(tab, [to_lows_end, to_third][i]) }
  }
}

// Each future's title and figures.
pub fn futures_on(tab: BrowserTab) -> List<Text> {
  [".baseline", ".planned"].map(it => tab.texts(css("{it} h3, {it} dd")).join(", "))
}

// The first tree's future, as that gives it while there are marks.
pub const left_alone = "Left alone, 99, 1, 51.8 mm"

// Whether a picture has red leaves near its top.
pub fn has_crown(tab: BrowserTab, label: Str) -> Bool {
  box = tab.bounding_box(role(:img, label))
  [0.44, 0.47, 0.5, 0.53, 0.56].any(across => {
    color = tab.color_at(role(:img, label), box.width * across, box.height * 0.2)
    color.r > color.b + 30
  })
}

// Those of the shapes in the gallery.
pub fn titles(tab: BrowserTab) -> List<Text> { tab.texts(css(".frame b")) }

pub fn listed(tab: BrowserTab) -> List<Text> { tab.texts(css(".plan .work")) }

// A point on a shoot that's well clear of the wood that it forks from.
pub fn spot_on(tree: Tree, id: Int) -> Point {
  pose = Layout(tree).pose(id)
  pose.from.part_way(pose.to, 0.8)
}

pub fn point_to(tab: BrowserTab, point: Point) {
  pixel = pixel_of(tab, point)
  tab.point_at(css(".stage"), pixel.x, pixel.y)
}

pub fn hover_over(tab: BrowserTab, id: Int) { point_to(tab, spot_on(garden_slot(tab).tree, id)) }

pub fn click_on(tab: BrowserTab, id: Int) {
  hover_over(tab, id)
  tab.pointer_down()
  tab.pointer_up()
}

pub fn plant(tab: BrowserTab, species: Species) {
  for target in ["New tree", species.label, "Plant it"] { tab.click(target) }
}

pub fn hide_for(tab: BrowserTab, time: Duration) {
  tab.hide()
  wait(time)
  tab.show()
}

// Presses a key, and holds it down until it has repeated so many times.
pub fn hold_key(tab: BrowserTab, key: Str, repeats: Int) {
  tab.key_down(key)
  for _ in 0..repeats { tab.key_repeat(key) }
  tab.key_up(key)
}
