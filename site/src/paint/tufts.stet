// The outlines of leaves and blossom, in tufts about 35 mm wide.
import browser
import ../rules/calendar { Season }
import ../rules/genes { quirk, share }
import ../rules/point { Point, toward }
import ../rules/species { Species }

pub type Leaf = lobed | oval | needles | blossom

pub table leaf_of(species: Species, season: Season) -> Leaf {
  :maple  | _       => :lobed
  :pine   | _       => :needles
  :cherry | :spring => :blossom
  :cherry | _       => :oval
}

// The heading and the distance of each corner of half a leaf, from its stalk round to its point.
table half_outline(leaf: Leaf) -> [(F64, F64)] {
  :lobed   => [(180.0, 0.15), (105.0, 0.6), (78.0, 0.3), (52.0, 0.88), (26.0, 0.38), (0.0, 1.0)]
  :oval    => [(180.0, 0.5), (115.0, 0.4), (50.0, 0.5), (18.0, 0.8), (0.0, 1.15)]
  :needles => [
    (180.0, 0.2), (84.0, 1.25), (72.0, 0.3), (60.0, 1.4), (48.0, 0.35), (38.0, 1.45),
    (27.0, 0.35), (18.0, 1.5), (9.0, 0.35), (0.0, 1.5),
  ]
  :blossom => [
    (180.0, 0.3), (162.0, 0.68), (126.0, 0.68), (108.0, 0.3), (90.0, 0.68), (54.0, 0.68),
    (36.0, 0.3), (18.0, 0.68), (0.0, 0.62),
  ]
}

// A few shapes of tuft are enough for a whole tree.
pub fn tuft_shapes(leaf: Leaf) -> List<Path2D> { List.filled_by(7, i => tuft_shape(leaf, u32(i))) }

fn tuft_shape(leaf: Leaf, gene: u32) -> Path2D {
  half = half_outline(leaf)
  outline = half.map(((turn, distance)) => (-turn, distance)) + half.reversed()
  tumble = if leaf == :needles { 0.25 } else { 1.0 }
  path = Path2D()
  for i in 0..6 {
    stalk = Point { x: 12.0 * quirk(gene, 4 * i), y: 5.0 * quirk(gene, 4 * i + 1) }
    heading = tumble * (stalk.x * 7.0 + 70.0 * quirk(gene, 4 * i + 2))
    size = 5.2 + 2.4 * share(gene, 4 * i + 3)
    for corner, (turn, distance) in outline {
      point = stalk + toward(heading + turn) * (distance * size)
      if corner == 0 { path.move_to(point.x, point.y) } else { path.line_to(point.x, point.y) }
    }
  }

  path
}
