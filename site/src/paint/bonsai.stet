// Draws a whole tree in its pot.
import browser
import ../rules/layout { Bounds }
import ../rules/point { Point, toward }
import ./brush { Pen, line }
import ./figure { Figure, Piece }
import ./foliage { draw_foliage }
import ./marks { draw_marks }
import ./pot { draw_bench, draw_moss, draw_pot, roots_of }
import ./wood { draw_wood }

pub fn draw_bonsai(pen: Pen, figure: Figure, view: Bounds) {
  draw_bench(pen, view)
  draw_foliage(pen, figure, [:behind])
  if figure.season == :winter { draw_snow(pen, figure.pieces) }
  draw_wood(pen, roots_of(figure.pieces[0]) + figure.pieces, figure.sun)
  draw_marks(pen, figure)
  draw_moss(pen, figure.season)
  draw_pot(pen)
  draw_foliage(pen, figure, [:middle, :front])
}

// Snow settles on wood that's nearly level and open to the sky. The wood is drawn over half of it.
fn draw_snow(pen: Pen, pieces: [Piece]) {
  pen.stroke_style = "#eef3fa"
  for piece in pieces {
    if toward(piece.heading).y.abs() > 0.5 or piece.light < 0.45 { continue }
    depth = min(1.6 + piece.to_radius * 0.8, 6.0)
    tops = [0.0, 0.5, 1.0].map(along => piece.at(along) + Point { y: piece.radius_at(along) + 0.3 })
    line(pen, tops[0], tops[1], depth)
    line(pen, tops[1], tops[2], depth)
  }
}
