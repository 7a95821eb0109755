// The kinds of tree. They keep the same rules, and differ in their habits.
import json { Json }

// `stride` is a shoot's length in millimeters when nothing holds it back. `spread` is the heading
// that branches settle at, to either side of straight up, and `zigzag` is how many degrees a shoot
// may stray from its parent. The nursery sells each at the age, in seasons, when it looks its best.
pub table Species | label: Str | habit: Str | stride: F64 | spread: F64 | zigzag: F64
    | sold_at: Size {
  maple  | "Japanese maple" | "Quick and spreading"       | 20.0 | 66.0 | 24.0 | 26
  pine   | "Black pine"     | "Slow, level and evergreen" | 16.0 | 80.0 | 32.0 | 29
  cherry | "Fuji cherry"    | "Upright and crooked"       | 19.0 | 48.0 | 40.0 | 24
}

pub Species is Json
