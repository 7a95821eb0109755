// Draws what the tools have left on the wood.
import browser
import ../rules/layout { radius }
import ../rules/point { Point, toward }
import ../rules/tree { Scar }
import ./brush { Pen, oval, trace_line }
import ./color { rgb }
import ./figure { Piece }
import ./wood { on_face }

pub const copper = "#e8955a"

// A fresh cut is pale. It weathers over this many seasons, while the bark rolls in round it.
const healing_seasons = 20.0

pub fn draw_scars_and_wire(pen: Pen, pieces: [Piece], now: Int) {
  for piece in pieces {
    for scar in piece.shoot.scars { draw_scar(pen, piece, scar, now) }
    if piece.shoot.has_wire_marks { draw_coil(pen, piece, 0.92, "rgb(18 10 6 / 0.75)", 1.0) }
    if piece.shoot.wire is not none { draw_wire(pen, piece) }
  }
}

// A scar stays on the side that its branch grew from, however thick the wood gets.
pub fn scar_center(piece: Piece, scar: Scar) -> Point {
  inset = max(piece.to_radius - 0.9 * radius(scar.wood), 0.0)
  piece.to + toward(piece.heading + F64(scar.turn)) * (0.75 * inset + 0.15 * piece.to_radius)
}

fn draw_scar(pen: Pen, piece: Piece, scar: Scar, now: Int) {
  healed = min(F64(now - scar.season) / healing_seasons, 1.0)
  center = scar_center(piece, scar)
  width = max(2.0 * radius(scar.wood), 3.0)
  turn = -(piece.heading + F64(scar.turn)).to_radians()
  rings = [
    (rgb(0x21160f), 1.2 + 0.4 * healed),
    (rgb(0x6b4a2e).mixed(rgb(0xa08563), healed), 1.05 + 0.35 * healed),
    (rgb(0xd9b981).mixed(rgb(0x21160f), healed), 0.95),
    (rgb(0xf7e6bd).mixed(rgb(0xbdb5a4), healed), 0.8 - 0.1 * healed),
    (rgb(0xc9a468).mixed(rgb(0x4b4036), healed), 0.2 + 0.1 * healed),
  ]

  for (color, size) in rings {
    pen.fill_style = color.css()
    oval(pen, center, width * size, width * size * 0.72, turn: turn)
  }
}

pub fn draw_wire(pen: Pen, piece: Piece) {
  overhang = 1.0 + 0.7 / piece.to_radius
  draw_coil(pen, piece, overhang, "#3a1c0c", 2.4)
  draw_coil(pen, piece, overhang, copper, 1.4)
}

// Where each turn of a coil starts and ends, as shares of the piece's length. They're spread over
// the part that isn't buried.
fn turns_on(piece: Piece) -> List<(F64, F64)> {
  showing = 1.0 - piece.buried
  if showing == 0.0 { return [] }
  pitch = 5.0 + piece.to_radius * 0.6
  turns = (showing * F64(piece.shoot.length) / pitch).to_int_clamped(1, 9)
  step = showing / F64(turns)
  starts = List.filled_by(turns, turn => piece.buried + step * F64(turn))
  starts.map(start => (start, start + 0.8 * step))
}

// The turns of a spiral that are on the near side of the wood.
fn draw_coil(pen: Pen, piece: Piece, across: F64, color: Str, width: F64) {
  pen.stroke_style = color
  pen.line_width = width
  pen.begin_path()
  for (start, end) in turns_on(piece) {
    trace_line(pen, on_face(piece, start, -across), on_face(piece, end, across))
  }

  pen.stroke()
}
