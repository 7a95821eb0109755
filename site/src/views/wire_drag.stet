import ../bench
import ../rules/point { Point, normalized }
import ../rules/wiring { bend_step }

// `from` is where the press began, and `bend` is what the bend was then.
data Drag { pointer: Int, from: Point, bend: Int, has_moved: Bool = false }

// A press has to move this many millimeters before it counts as a drag.
const slack = 7.0

// Bending the chosen branch by dragging it. Points are in the tree's world.
pub helper wire_drag() {
  var drag: Drag? = none

  pub live is_active = @drag is not none

  pub fn begin(pointer: Int, from: Point) { @drag = Drag { pointer, from, bend: bench.bend } }

  // The branch turns to point at the pointer.
  pub fn follow(pointer: Int, point: Point) {
    held = copy @drag else return
    piece = copy bench.held_piece else return
    if held.pointer != pointer { return }
    if not held.has_moved and (point - held.from).length() < slack { return }
    @drag = Drag { ..held, has_moved: true }
    degrees = normalized((point - piece.from).heading() - piece.heading)
    bench.set_bend(bend_step * (degrees / F64(bend_step)).round().to_int_clamped())
  }

  pub fn finish(pointer: Int) {
    if @drag?.pointer == pointer { @drag = none }
  }

  // An interrupted drag leaves the bend as it was.
  pub fn cancel(pointer: Int) {
    if @drag is some(held) and held.pointer == pointer { bench.set_bend(held.bend) }
    finish(pointer)
  }
}
