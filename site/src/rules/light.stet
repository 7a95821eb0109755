// How much of the sky each part of a tree can see through its own leaves.
import ./care { Sun }
import ./layout { Bounds, Layout }
import ./point { Point }
import ./tree { Percent, Shoot, Tree }

// Light is worked out on a grid of squares that are this many millimeters wide.
const cell_width = 14.0

// The share of the light that gets past one shoot's leaves, and past a bare one.
const leaf_clarity = 0.8
const wood_clarity = 0.95

fn clarity_of(tree: Tree, shoot: Shoot) -> F64 {
  if tree.is_leafy(shoot) { leaf_clarity } else { wood_clarity }
}

// Light falls along five lines, which come from this many cells to the right for each cell up.
const slopes = [-2, -1, 0, 1, 2]

// The percentage of the light that comes along each of those.
table shares(sun: Sun) -> [F64] {
  :left     => [36.0, 32.0, 18.0, 8.0, 6.0]
  :overhead => [17.0, 20.0, 26.0, 20.0, 17.0]
  :right    => [6.0, 8.0, 18.0, 32.0, 36.0]
}

// The cells that cover a tree, from the bottom left. They're fixed to the soil, so that a change to
// one side of a tree doesn't shift them on the other.
type Grid { first_column: Int, first_row: Int, columns: Int, rows: Int }

fn cell_number(millimeters: F64) -> Int { (millimeters / cell_width).round().to_int_clamped() }

fn Grid.new(bounds: Bounds) -> Grid {
  (first_column, first_row) = (cell_number(bounds.left), cell_number(bounds.bottom))
  columns = cell_number(bounds.right) - first_column + 1
  Grid { first_column, first_row, columns, rows: cell_number(bounds.top) - first_row + 1 }
}

fn Grid.cell_at(self, point: Point) -> Int {
  (cell_number(point.y) - @first_row) * @columns + cell_number(point.x) - @first_column
}

// The light at the far end of each shoot.
pub type Light { levels: Map<Int, Percent> }

pub fn Light.new(tree: Tree, layout: Layout, sun: Sun) -> Light {
  claim every id: Int { result.levels.has(id) == tree.shoots.has(id) }

  grid = Grid(layout.bounds)
  var clarity = List.filled(grid.columns * grid.rows, 1.0)
  for id, shoot in tree.shoots {
    clarity[grid.cell_at(layout.pose(id).to)] *= clarity_of(tree, shoot)
  }

  var brightness = List.filled(clarity.size, 0.0)
  for i, slope in slopes { shine(edit brightness, grid, clarity, slope, shares(sun)[i]) }

  var levels = Map<Int, Percent>()
  for id, shoot in tree.shoots {
    cell = grid.cell_at(layout.pose(id).to)

    // About half of the other shoots in a shoot's own cell are above it.
    neighbors = clarity[cell] / clarity_of(tree, shoot)
    levels[id] = (brightness[cell] * neighbors.sqrt()).round().to_int_clamped(0, 100)
  }

  Light { levels }
}

// Adds the light that gets to each cell along one slope.
fn shine(edit brightness: [F64], grid: Grid, clarity: [F64], slope: Int, share: F64) {
  var leaving = List.filled(clarity.size, share)
  for row in reverse 0..grid.rows {
    for column in 0..grid.columns {
      cell = row * grid.columns + column
      is_from_sky = row + 1 == grid.rows or not (0 <= column + slope < grid.columns)
      arriving = if is_from_sky { share } else { leaving[cell + grid.columns + slope] }
      brightness[cell] += arriving
      leaving[cell] = arriving * clarity[cell]
    }
  }
}

pub fn Light.at(self, id: Int) -> Percent {
  @levels.get(id) else panic("the light was worked out for a tree without this shoot")
}
