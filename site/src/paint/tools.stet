// Draws the tool that's held to a branch.
import browser
import ../rules/point { Point, toward }
import ./brush { Pen, line, oval }
import ./figure { Piece }
import ./scars_and_wire { copper, draw_wire }

// Where a branch is cut, just clear of the wood that it forks from.
pub fn bite_of(piece: Piece) -> Point { piece.at(piece.buried + 0.25 * (1.0 - piece.buried)) }

// Open shears, with the place where the cut would be between their blades.
pub fn draw_shears(pen: Pen, piece: Piece) {
  bite = bite_of(piece)
  gap = piece.from_radius + 3.0
  pen.save()
  pen.translate(bite.x, bite.y)

  // They come from below, whichever way the branch runs.
  pen.rotate((90.0.copysign(piece.heading) - piece.heading).to_radians())
  pen.stroke_style = "#ff6a55"
  line(pen, Point { y: -gap }, Point { y: gap }, 1.8)
  pen.translate(0, -gap - 13.0)
  pen.shadow_color = "rgb(0 0 0 / 0.7)"
  pen.shadow_blur = 6
  for _ in 0..2 {
    draw_blade(pen)
    pen.scale(-1, 1)
  }

  pen.fill_style = "#d9a05b"
  oval(pen, Point {}, 3.2, 3.2)
  pen.restore()
}

fn draw_blade(pen: Pen) {
  pen.fill_style = "#f1f4f7"
  pen.begin_path()
  pen.move_to(-2.2, 0)
  pen.line_to(8, 19)
  pen.quadratic_curve_to(8, 6, 1.5, -3)
  pen.fill()
  pen.stroke_style = "#cfd6de"
  pen.line_width = 1.9
  pen.begin_path()
  pen.move_to(0, 0)
  pen.bezier_curve_to(-5, -9, -19, -12, -15, -24)
  pen.bezier_curve_to(-12, -31, -2, -28, -3.5, -13)
  pen.stroke()
}

pub fn knob_of(piece: Piece, bend: Int) -> Point {
  piece.from + toward(piece.heading + F64(bend)) * (F64(piece.shoot.length) + 45.0)
}

// A coil on the branch, and a handle that points the way that it would be bent.
pub fn draw_wire_handle(pen: Pen, piece: Piece, bend: Int) {
  draw_wire(pen, piece)
  knob = knob_of(piece, bend)
  pen.stroke_style = "#fff"
  pen.set_line_dash([1.0, 4.0])
  line(pen, piece.from, knob, 1.4)
  pen.set_line_dash(List<F64>())
  pen.fill_style = "#fff"
  oval(pen, knob, 12.0, 12.0)
  pen.fill_style = copper
  oval(pen, knob, 8.5, 8.5)
}
