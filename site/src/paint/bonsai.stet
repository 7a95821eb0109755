// Draws a whole tree in its pot.
import browser
import ../rules/layout { Bounds }
import ../rules/point { Point, toward }
import ../rules/tree { base }
import ./brush { Pen, fade, line }
import ./figure { Figure, Piece }
import ./foliage { draw_foliage }
import ./pot { draw_bench, draw_moss, draw_pot, moss_level, roots_of }
import ./scars_and_wire { draw_scars_and_wire }
import ./wood { draw_wood, stroke_piece }

// Wood with a smaller radius than this gets little or none of the bark's palest coat, so it's
// about as dark as the bench.
const dark_twig_radius = 2.5

// Such a twig gets a pale line of at most this radius, so a thicker one keeps its dark edges.
const pale_line_radius = 0.7

pub fn draw_bonsai(pen: Pen, figure: Figure, view: Bounds) {
  draw_bench(pen, view)
  draw_foliage(pen, figure, [:behind])
  if figure.season == :winter { draw_snow(pen, figure.pieces) }
  draw_wood(pen, roots_of(figure.pieces[0]) + figure.pieces, figure.sun)
  draw_scars_and_wire(pen, figure.pieces, figure.now)
  draw_moss(pen, figure.season)
  draw_pot(pen)
  draw_hanging_wood(pen, figure, view)
  draw_foliage(pen, figure, [:middle, :front])
}

// The wood that may come down past the soil. Wood that has only risen since the base isn't among
// it, however far its thickness reaches, so the trunk goes into the soil.
fn hanging_pieces(figure: Figure) -> List<Piece> {
  var risen = Set.of([base]), hanging = List<Piece>()
  for piece in figure.pieces[1..] {
    if risen.has(piece.shoot.parent) and piece.to.y > piece.from.y {
      risen.add(piece.id)
    } else if lowest_reach(piece) < moss_level {
      hanging.push(piece)
    }
  }

  hanging
}

// A curve can't sag below its ends by more than the length of its handles. One radius more is for
// its thickness, and another for the wire or scars that stand out from it. Erring low does no harm,
// since what's above the moss is clipped.
fn lowest_reach(piece: Piece) -> F64 {
  min(piece.from.y, piece.to.y) - piece.handle_length() - 2.0 * piece.from_radius
}

// Draws that wood again, over the pot. Only what's below the moss is drawn, so no joint shows a
// seam.
fn draw_hanging_wood(pen: Pen, figure: Figure, view: Bounds) {
  pieces = hanging_pieces(figure)
  pen.save()
  pen.begin_path()
  pen.rect(view.left, view.bottom, view.right - view.left, moss_level - view.bottom)
  pen.clip()
  if figure.season == :winter { draw_snow(pen, pieces) }
  draw_wood(pen, pieces, figure.sun)

  // A dark twig grows paler on its way down to the bench.
  pen.stroke_style = fade(pen, Point {}, Point { y: -20.0 }, ["rgb(156 126 94 / 0)", "#9c7e5e"])
  for twig in pieces.filter(it => it.to_radius < dark_twig_radius) {
    stroke_piece(pen, twig, min(pale_line_radius / twig.to_radius, 1.0))
  }

  draw_scars_and_wire(pen, pieces, figure.now)
  pen.restore()
}

// Snow settles on wood that's nearly level and open to the sky. The wood is drawn over half of it.
fn draw_snow(pen: Pen, pieces: [Piece]) {
  pen.stroke_style = "#eef3fa"
  for piece in pieces {
    if toward(piece.heading).y.abs() > 0.5 or piece.light < 0.45 { continue }
    depth = min(1.6 + piece.to_radius * 0.8, 6.0)
    tops = [0.0, 0.5, 1.0].map(along => piece.at(along) + Point { y: piece.radius_at(along) + 0.3 })
    line(pen, tops[0], tops[1], depth)
    line(pen, tops[1], tops[2], depth)
  }
}
