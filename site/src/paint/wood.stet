// Draws the trunk and the branches.
import browser
import ../rules/care { Sun }
import ../rules/genes { quirk, share }
import ../rules/point { Point, toward }
import ./brush { Pen, line, trace_line }
import ./figure { Piece }

// Wood is drawn in coats. Each is narrower and paler than the last, and nearer to the sun.
data Coat { color: Text, width: F64 }

const coats = [
  Coat { color: "#3f2d21", width: 0.86 },
  Coat { color: "#58412f", width: 0.68 },
  Coat { color: "#71563f", width: 0.48 },
  Coat { color: "#8c7054", width: 0.27 },
]

// Wood with a smaller radius than this is too fine to show any bark, and only gets the first coat.
const twig_radius = 1.0

pub fn draw_wood(pen: Pen, pieces: [Piece], sun: Sun) {
  pen.stroke_style = "#2a1b14"
  for piece in pieces { stroke_piece(pen, piece) }

  limbs = pieces.filter(piece => piece.to_radius >= twig_radius)
  sunward = toward(if sun == :overhead { -40.0 } else { sun.lean * 3.2 })
  for i, coat in coats {
    shift = sunward * (0.8 * (1.0 - coat.width))
    pen.stroke_style = coat.color
    for limb in limbs {
      // The pale coats thin out and stop as a branch tapers.
      fullness = min((limb.to_radius - twig_radius) / F64(i + 1), 1.0)
      if fullness > 0.3 { stroke_piece(pen, limb, coat.width * fullness, shift) }
    }
  }

  draw_furrows(pen, limbs, "rgb(22 13 8 / 0.42)", 0)
  draw_furrows(pen, limbs, "rgb(214 190 156 / 0.16)", 1000)
}

// Strokes a piece at `width` times its own, moved by `shift` times its radius.
pub fn stroke_piece(pen: Pen, piece: Piece, width: F64 = 1.0, shift: Point = Point {}) {
  steps = (piece.from_radius * 0.8).to_int_clamped(2, 10)
  var from = piece.from + shift * piece.from_radius
  for step in 1..=steps {
    along = F64(step) / F64(steps)
    to = piece.at(along) + shift * piece.radius_at(along)
    line(pen, from, to, 2.0 * width * piece.radius_at(along - 0.5 / F64(steps)) + 0.2)
    from = to
  }
}

// The point on a piece's face that's `across` of its radius from the middle.
pub fn on_face(piece: Piece, along: F64, across: F64) -> Point {
  piece.at(along) + toward(piece.heading_at(along) + 90.0) * (across * piece.radius_at(along))
}

// Thicker wood has more furrows in its bark.
fn draw_furrows(pen: Pen, limbs: [Piece], color: Str, salt: Int) {
  pen.stroke_style = color
  pen.line_width = 0.7
  pen.begin_path()
  for limb in limbs {
    gene = limb.shoot.gene
    for i in 0..(limb.to_radius * 0.9 - 2.0).to_int_clamped(0, 40) {
      start = 0.7 * share(gene, salt + 3 * i)
      if start < limb.buried { continue }
      across = 0.88 * quirk(gene, salt + 3 * i + 1)
      drift = 0.06 * quirk(gene, salt + 3 * i + 2)
      middle = on_face(limb, start + 0.2, across + drift)
      trace_line(pen, on_face(limb, start, across), middle)
      trace_line(pen, middle, on_face(limb, start + 0.42, across))
    }
  }

  pen.stroke()
}
