// Draws what the tools have left on the wood.
import browser
import ../rules/layout { radius }
import ../rules/point { Point, toward }
import ../rules/tree { Scar }
import ./brush { Pen, oval }
import ./color { rgb }
import ./figure { Figure, Piece }

// A fresh cut is pale. It weathers over this many seasons, while the bark rolls in round it.
const healing_seasons = 20.0

pub fn draw_marks(pen: Pen, figure: Figure) {
  for piece in figure.pieces {
    for scar in piece.shoot.scars { draw_scar(pen, piece, scar, figure.now) }
  }
}

// A scar stays on the side that its branch grew from, however thick the wood gets.
pub fn scar_center(piece: Piece, scar: Scar) -> Point {
  inset = max(piece.to_radius - 0.9 * radius(scar.wood), 0.0)
  piece.to + toward(piece.heading + F64(scar.turn)) * (0.75 * inset + 0.15 * piece.to_radius)
}

fn draw_scar(pen: Pen, piece: Piece, scar: Scar, now: Int) {
  healed = min(F64(now - scar.season) / healing_seasons, 1.0)
  center = scar_center(piece, scar)
  width = max(2.0 * radius(scar.wood), 3.0)
  turn = -(piece.heading + F64(scar.turn)).to_radians()
  rings = [
    (rgb(0x21160f), 1.2 + 0.4 * healed),
    (rgb(0x6b4a2e).mixed(rgb(0xa08563), healed), 1.05 + 0.35 * healed),
    (rgb(0xd9b981).mixed(rgb(0x21160f), healed), 0.95),
    (rgb(0xf7e6bd).mixed(rgb(0xbdb5a4), healed), 0.8 - 0.1 * healed),
    (rgb(0xc9a468).mixed(rgb(0x4b4036), healed), 0.2 + 0.1 * healed),
  ]

  for (color, size) in rings {
    pen.fill_style = color.css()
    oval(pen, center, width * size, width * size * 0.72, turn: turn)
  }
}
