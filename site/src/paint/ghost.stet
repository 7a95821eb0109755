// Two futures laid over today's tree, as ghosts.
import browser
import ../rules/point { Point }
import ./brush { Pen, trace_circle }
import ./color { Color, rgb }
import ./figure { Figure, Piece }
import ./foliage { draw_tuft }
import ./tufts { Leaf, leaf_of, tuft_shapes }

// The same two colors are `--planned` and `--baseline` in style.css.
const planned_color = rgb(0x6ff0dc)
const baseline_color = rgb(0xffb45e)

pub data Ghosts {
  // Wood that's only in the planned future, and wood that's only in the baseline. That's the
  // tree left alone, or the plan as marked.
  planned: List<Piece>,
  baseline: List<Piece>,
  // New growth that comes either way.
  common: List<Piece>,
  // Where the buds are that only the plan wakes.
  buds: List<Point>,
  leaf: Leaf,
}

// Shoots in two futures count as the same if they have one gene, and are at most this far apart.
const same_place = 6.0

fn ends_by_gene(figure: Figure) -> Map<u32, Point> {
  Map.of(figure.pieces, piece => (piece.shoot.gene, piece.to))
}

fn is_among(piece: Piece, ends: Map<u32, Point>) -> Bool {
  ends.get(piece.shoot.gene) is some(end) and (end - piece.to).length() <= same_place
}

pub fn Ghosts.new(today: Figure, planned: Figure, baseline: Figure, woken: [Int]) -> Ghosts {
  (in_today, in_planned) = (ends_by_gene(today), ends_by_gene(planned))
  in_baseline = ends_by_gene(baseline)
  Ghosts {
    planned: planned.pieces.filter(it => not is_among(it, in_baseline)),
    baseline: baseline.pieces.filter(it => not is_among(it, in_planned)),
    common: planned.pieces.filter(it => is_among(it, in_baseline) and not is_among(it, in_today)),
    buds: planned.pieces.filter(it => woken.has(it.id)).map(it => it.to),
    leaf: leaf_of(planned.species, planned.season),
  }
}

// Draws what has grown by `season`, which can have a fraction, so that the ghosts can creep out.
pub fn draw_ghosts(pen: Pen, ghosts: Ghosts, season: F64) {
  shapes = tuft_shapes(ghosts.leaf)
  pen.line_cap = :butt
  draw_ghost(pen, shapes, ghosts.common, season, rgb(0xdfe6f0), 0.24)
  draw_ghost(pen, shapes, ghosts.baseline, season, baseline_color, 0.8)
  draw_ghost(pen, shapes, ghosts.planned, season, planned_color, 1.0)
  pen.line_cap = :round
  pen.begin_path()
  for bud in ghosts.buds { trace_circle(pen, bud, 3.2) }
  for (color, width) in [(planned_color.css(0.3), 7.0), (planned_color.css(), 2.2)] {
    pen.stroke_style = color
    pen.line_width = width
    pen.stroke()
  }

  pen.fill_style = "#fff"
  pen.fill()
}

fn draw_ghost(
  pen: Pen,
  shapes: [Path2D],
  pieces: [Piece],
  season: F64,
  color: Color,
  opacity: F64,
) {
  pen.fill_style = color.css()
  pen.stroke_style = color.css()
  for piece in pieces {
    growth = (season - F64(piece.shoot.born) + 1.0).clamp(0.0, 1.0)
    if growth == 0.0 { continue }
    pen.global_alpha = opacity * growth * 0.3
    if piece.is_leafy { draw_tuft(pen, shapes, piece, :middle) }

    // Thick wood is fainter, so that it looks like glass and doesn't glare.
    pen.global_alpha = opacity * growth * (1.6 / piece.to_radius).clamp(0.16, 0.8)
    stroke_evenly(pen, piece)
  }

  pen.global_alpha = 1.0
}

// It's one stroke with square ends, since any overlap would show through.
fn stroke_evenly(pen: Pen, piece: Piece) {
  (first, second) = piece.handles()
  pen.line_width = piece.from_radius + piece.to_radius + 0.2
  pen.begin_path()
  pen.move_to(piece.from.x, piece.from.y)
  pen.bezier_curve_to(first.x, first.y, second.x, second.y, piece.to.x, piece.to.y)
  pen.stroke()
}
