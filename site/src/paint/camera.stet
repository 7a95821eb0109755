// What part of the tree's world a canvas shows.
import ../rules/layout { Bounds, Layout }
import ../rules/point { Point }
import ../rules/tree { Tree }

// The top of the bench that the pot stands on, in the tree's world.
pub const bench_level = -66.0

// `soil` is the pixel where the trunk meets the soil, and `scale` is in pixels a millimeter.
pub data Camera { width: F64, height: F64, soil: Point, scale: F64 }

// Shows the pot in the middle, and everything within `bounds` with room for its leaves.
pub fn Camera.new(bounds: Bounds, width: F64, height: F64) -> Camera {
  half_width = padded(max(max(-bounds.left, bounds.right), 190.0))
  above = padded(max(bounds.top, 270.0))
  below = max(padded(-bounds.bottom), 44.0 - bench_level)
  scale = min(width / (2.0 * half_width), height / (above + below))
  spare = height - (above + below) * scale
  soil = Point { x: width / 2.0, y: above * scale + 0.7 * spare }
  Camera { width, height, soil, scale }
}

// The stage has room for what the tree will grow into, and doesn't close in after a hard cut.
pub fn stage_bounds(today: Tree, later: Tree) -> Bounds {
  Bounds { right: 290.0, top: 330.0 }.joined(Layout(today).bounds).joined(Layout(later).bounds)
}

// It's rounded up, so that the picture doesn't shift every time that the tree grows a little.
fn padded(extent: F64) -> F64 { ((extent + 22.0) / 30.0).ceil() * 30.0 }

pub fn Camera.to_pixel(self, point: Point) -> Point {
  Point { x: @soil.x + point.x * @scale, y: @soil.y - point.y * @scale }
}

pub fn Camera.to_world(self, pixel: Point) -> Point {
  Point { x: (pixel.x - @soil.x) / @scale, y: (@soil.y - pixel.y) / @scale }
}

// All of the world that's in the picture.
pub fn Camera.view(self) -> Bounds {
  (first, last) = (@to_world(Point {}), @to_world(Point { x: @width, y: @height }))
  Bounds { left: first.x, right: last.x, bottom: last.y, top: first.y }
}

test "the whole tree is in view, whatever its shape and the canvas's" (
  left: u8,
  right: u8,
  bottom: u8,
  top: u8,
  is_wide: Bool,
) {
  bounds = Bounds {
    left: -2.0 * F64(left),
    right: 2.0 * F64(right),
    bottom: -F64(bottom),
    top: 2.0 * F64(top),
  }

  seen = Camera(bounds, if is_wide { 1400.0 } else { 320.0 }, 500.0).view()
  expect seen.left < bounds.left and seen.right > bounds.right
  expect seen.bottom < min(bounds.bottom, bench_level) and seen.top > bounds.top
}
