// Draws the leaves, as a tuft on each leafy shoot.
import browser
import ../rules/genes { mixed, quirk, share }
import ../rules/point { Point, toward }
import ./brush { Pen }
import ./color { Color, rgb }
import ./figure { Piece }
import ./palette { LeafColors }

// The tufts behind the wood are dark, and those in front catch more of the light.
pub table Layer | brightness: F64 | lift: F64 | size: F64 {
  behind        | 0.3             | -1.0      | 1.15
  middle        | 0.72            | 3.0       | 1.0
  front         | 1.1             | 6.5       | 0.78
}

// A maple leaf's outline, as the heading and the distance of each corner from its stalk.
const leaf_outline = [
  (180.0, 0.15), (-105.0, 0.6), (-78.0, 0.3), (-52.0, 0.88), (-26.0, 0.38), (0.0, 1.0),
  (26.0, 0.38), (52.0, 0.88), (78.0, 0.3), (105.0, 0.6),
]

// A few shapes of tuft are enough for a whole tree.
pub fn tuft_shapes() -> List<Path2D> { List.filled_by(7, i => tuft_shape(u32(i))) }

fn tuft_shape(gene: u32) -> Path2D {
  path = Path2D()
  for i in 0..6 {
    stalk = Point { x: 12.0 * quirk(gene, 4 * i), y: 5.0 * quirk(gene, 4 * i + 1) }
    heading = stalk.x * 7.0 + 70.0 * quirk(gene, 4 * i + 2)
    size = 5.2 + 2.4 * share(gene, 4 * i + 3)
    for corner, (turn, distance) in leaf_outline {
      point = stalk + toward(heading + turn) * (distance * size)
      if corner == 0 { path.move_to(point.x, point.y) } else { path.line_to(point.x, point.y) }
    }
  }

  path
}

pub fn draw_foliage(pen: Pen, pieces: [Piece], colors: LeafColors, layer: Layer) {
  shapes = tuft_shapes()

  // The best lit leaves are on the outside of the crown, so they're drawn last.
  for piece in pieces.filter(it => it.is_leafy).sorted_by(it => it.light.ordered_bits()) {
    pen.fill_style = leaf_color(piece, colors, layer).css()
    draw_tuft(pen, shapes, piece, layer)
  }
}

pub fn draw_tuft(pen: Pen, shapes: [Path2D], piece: Piece, layer: Layer) {
  gene = mixed(piece.shoot.gene, Int(layer))
  vigor = F64(piece.shoot.vigor) / 100.0
  size = layer.size * (0.5 + 0.5 * vigor) * if piece.shoot.has_tip { 1.25 } else { 0.95 }
  pen.save()
  pen.translate(piece.to.x + 5.0 * quirk(gene, 0), piece.to.y + layer.lift + 2.0 * quirk(gene, 1))
  pen.scale(size.copysign(quirk(gene, 2)), size)
  pen.fill(shapes[Int(gene) % shapes.size], :nonzero)
  pen.restore()
}

// A weak twig's leaves turn the color of straw.
fn leaf_color(piece: Piece, colors: LeafColors, layer: Layer) -> Color {
  luck = share(piece.shoot.gene, 10 + Int(layer))
  lit = colors.lit.mixed(colors.accent, luck * luck * luck * layer.brightness)
  healthy = colors.shaded.mixed(lit, layer.brightness * (0.25 + 0.8 * piece.light))
  healthy.mixed(rgb(0x6e5a36), 0.8 - F64(piece.shoot.vigor) / 100.0)
}
