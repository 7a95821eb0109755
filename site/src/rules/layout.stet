// Where each shoot is. A shoot only knows its turn from its parent, so bending one moves all that
// grows from it.
import math { pi }
import ./point { Point, normalized, toward }
import ./tree { Tree, Wood, base }

// `reach` is how far sap travels from the soil to get to `to`.
pub data Pose { from: Point = Point {}, to: Point = Point {}, heading: F64 = 0.0, reach: Int = 0 }

pub data Bounds { left: F64 = 0.0, right: F64 = 0.0, bottom: F64 = 0.0, top: F64 = 0.0 }

pub fn Bounds.include(edit self, point: Point) {
  @left = min(@left, point.x)
  @right = max(@right, point.x)
  @bottom = min(@bottom, point.y)
  @top = max(@top, point.y)
}

pub fn Bounds.joined(take self, other: Bounds) -> Bounds {
  @include(Point { x: other.left, y: other.bottom })
  @include(Point { x: other.right, y: other.top })
  self
}

pub type Layout { poses: Map<Int, Pose>, pub readonly bounds: Bounds }

pub fn Layout.new(tree: Tree) -> Layout {
  claim every id: Int { result.poses.has(id) == tree.shoots.has(id) }

  var layout = Layout { poses: Map(), bounds: Bounds {} }
  for id in tree.ids() {
    shoot = tree.shoot(id)
    parent = if id == base { Pose {} } else { layout.pose(shoot.parent) }
    heading = normalized(parent.heading + F64(shoot.turn))
    to = parent.to + toward(heading) * F64(shoot.length)
    layout.poses[id] = Pose { from: parent.to, to, heading, reach: parent.reach + shoot.length }
    layout.bounds.include(to)
  }

  layout
}

pub fn Layout.pose(self, id: Int) -> Pose {
  @poses.get(id) else panic("the layout is of a tree without this shoot")
}

// In millimeters.
pub fn radius(wood: Wood) -> F64 { (F64(wood) / 100.0 / pi).sqrt() }
