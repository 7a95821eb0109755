// Helpers for the page's tests.
import json
import test_tabs { BrowserTab, TestColor, css }
import ./paint/camera { Camera }
import ./rules/garden { Garden }
import ./rules/layout { Layout }
import ./rules/nursery { young_tree }
import ./rules/point { Point }

pub fn first_garden() -> Garden { Garden(young_tree(2)) }

pub fn saved_garden(tab: BrowserTab) -> Garden {
  text = tab.stored(:local, "garden") else return first_garden()
  json.try_decode<Garden>(text) else panic("the saved garden can't be read")
}

// Where a point of the tree's world is on the stage.
pub fn pixel_of(tab: BrowserTab, point: Point) -> Point {
  box = tab.bounding_box(css(".scene"))
  Camera(Layout(saved_garden(tab).tree).bounds, box.width, box.height).to_pixel(point)
}

pub fn color_on(tab: BrowserTab, canvas: Str, point: Point) -> TestColor {
  pixel = pixel_of(tab, point)
  tab.color_at(css(canvas), pixel.x, pixel.y)
}
