// Draws a whole tree in its pot.
import browser
import ../rules/layout { Bounds }
import ../rules/point { Point, toward }
import ../rules/tree { base }
import ./brush { Pen, fade, line }
import ./figure { Figure, Piece }
import ./foliage { draw_foliage }
import ./marks { draw_marks }
import ./pot { draw_bench, draw_moss, draw_pot, moss_level, roots_of }
import ./wood { draw_wood, stroke_piece }

pub fn draw_bonsai(pen: Pen, figure: Figure, view: Bounds) {
  draw_bench(pen, view)
  draw_foliage(pen, figure, [:behind])
  if figure.season == :winter { draw_snow(pen, figure.pieces) }
  draw_wood(pen, roots_of(figure.pieces[0]) + figure.pieces, figure.sun)
  draw_marks(pen, figure.pieces, figure.now)
  draw_moss(pen, figure.season)
  draw_pot(pen)
  draw_hanging_wood(pen, figure, view)
  draw_foliage(pen, figure, [:middle, :front])
}

// The wood that may come down past the soil. Wood that has only risen since the base isn't among
// it, however far its thickness reaches, so the trunk goes into the soil.
fn hanging_pieces(figure: Figure) -> List<Piece> {
  var risen = Set.of([base]), hanging = List<Piece>()
  for piece in figure.pieces[1..] {
    lowest = min(piece.from.y, piece.to.y) - F64(piece.shoot.length) / 3.0 - 2.0 * piece.from_radius
    if risen.has(piece.shoot.parent) and piece.to.y > piece.from.y {
      risen.add(piece.id)
    } else if lowest < moss_level {
      hanging.push(piece)
    }
  }

  hanging
}

// Draws that wood again, over the pot. Only what's below the moss is drawn, so no joint shows a
// seam.
fn draw_hanging_wood(pen: Pen, figure: Figure, view: Bounds) {
  pieces = hanging_pieces(figure)
  pen.save()
  pen.begin_path()
  pen.rect(view.left, view.bottom, view.right - view.left, moss_level - view.bottom)
  pen.clip()
  if figure.season == :winter { draw_snow(pen, pieces) }
  draw_wood(pen, pieces, figure.sun)

  // Fine wood is as dark as the bench, so it grows paler on its way down there.
  pen.stroke_style = fade(pen, Point {}, Point { y: -20.0 }, ["rgb(156 126 94 / 0)", "#9c7e5e"])
  for twig in pieces.filter(it => it.to_radius < 2.5) {
    stroke_piece(pen, twig, min(0.7 / twig.to_radius, 1.0))
  }

  draw_marks(pen, pieces, figure.now)
  pen.restore()
}

// Snow settles on wood that's nearly level and open to the sky. The wood is drawn over half of it.
fn draw_snow(pen: Pen, pieces: [Piece]) {
  pen.stroke_style = "#eef3fa"
  for piece in pieces {
    if toward(piece.heading).y.abs() > 0.5 or piece.light < 0.45 { continue }
    depth = min(1.6 + piece.to_radius * 0.8, 6.0)
    tops = [0.0, 0.5, 1.0].map(along => piece.at(along) + Point { y: piece.radius_at(along) + 0.3 })
    line(pen, tops[0], tops[1], depth)
    line(pen, tops[1], tops[2], depth)
  }
}
