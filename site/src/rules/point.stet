// A place or an offset. In the tree's world, the units are millimeters, the origin is where the
// trunk meets the soil, and y points up.
pub data Point { x: F64 = 0.0, y: F64 = 0.0 }
pub Point is vector

// A step of 1 at `heading`, which is in degrees clockwise from straight up.
pub fn toward(heading: F64) -> Point {
  Point { x: heading.to_radians().sin(), y: heading.to_radians().cos() }
}

pub fn Point.length(self) -> F64 { (@x * @x + @y * @y).sqrt() }
pub fn Point.heading(self) -> F64 { @x.atan2(@y).to_degrees() }
pub fn Point.part_way(self, to: Point, share: F64) -> Point { self + (to - self) * share }

pub fn Point.distance_to_line(self, from: Point, to: Point) -> F64 {
  line = to - from
  offset = self - from
  squared = line.x * line.x + line.y * line.y
  share = if squared == 0.0 { 0.0 } else { (offset.x * line.x + offset.y * line.y) / squared }
  (self - from.part_way(to, share.clamp(0.0, 1.0))).length()
}

// The same direction, from -180 up to 180 degrees.
pub fn normalized(heading: F64) -> F64 { (heading + 180.0).floor_mod(360.0) - 180.0 }

expect Point { x: 3.0, y: 5.0 }.distance_to_line(Point {}, Point { y: 9.0 }) == 3.0
expect Point { x: 3.0, y: -4.0 }.distance_to_line(Point {}, Point { y: 9.0 }) == 5.0
expect normalized(270.0) == -90.0
