// Draws the leaves, as a tuft on each leafy shoot.
import browser
import ../rules/genes { mixed, quirk, share }
import ./brush { Pen }
import ./color { Color, rgb }
import ./figure { Figure, Piece }
import ./palette { LeafColors, leaf_colors }
import ./tufts { leaf_of, tuft_shapes }

// The tufts behind the wood are dark, and those in front catch more of the light.
pub table Layer | brightness: F64 | lift: F64 | size: F64 {
  behind        | 0.3             | -1.0      | 1.15
  middle        | 0.72            | 3.0       | 1.0
  front         | 1.1             | 6.5       | 0.78
}

pub fn draw_foliage(pen: Pen, figure: Figure, layers: [Layer]) {
  colors = leaf_colors(figure.species, figure.season) else return
  shapes = tuft_shapes(leaf_of(figure.species, figure.season))

  // The best lit leaves are on the outside of the crown, so they're drawn last.
  leafy = figure.pieces.filter(it => it.is_leafy).sorted_by(it => it.light.ordered_bits())
  for layer in layers {
    for piece in leafy {
      pen.fill_style = leaf_color(piece, colors, layer).css()
      draw_tuft(pen, shapes, piece, layer)
    }
  }
}

pub fn draw_tuft(pen: Pen, shapes: [Path2D], piece: Piece, layer: Layer) {
  gene = mixed(piece.shoot.gene, Int(layer))
  vigor = F64(piece.shoot.vigor) / 100.0

  // A tip that has stayed in one place for years has a fuller tuft.
  fullness = if piece.shoot.has_tip { 1.2 + 0.02 * F64(min(piece.age, 16)) } else { 0.95 }
  size = layer.size * (0.5 + 0.5 * vigor) * fullness
  pen.save()
  pen.translate(piece.to.x + 5.0 * quirk(gene, 0), piece.to.y + layer.lift + 2.0 * quirk(gene, 1))
  pen.scale(size.copysign(quirk(gene, 2)), size)
  pen.fill(shapes[Int(gene) % shapes.size], :nonzero)
  pen.restore()
}

// A weak twig's leaves turn the color of straw.
fn leaf_color(piece: Piece, colors: LeafColors, layer: Layer) -> Color {
  luck = share(piece.shoot.gene, 10 + Int(layer))
  lit = colors.lit.mixed(colors.accent, luck * luck * luck * layer.brightness)
  healthy = colors.shaded.mixed(lit, layer.brightness * (0.25 + 0.8 * piece.light))
  healthy.mixed(rgb(0x6e5a36), 0.8 - F64(piece.shoot.vigor) / 100.0)
}
