// A tree as the shapes that are drawn for it.
import ../rules/calendar { Season, season_of }
import ../rules/care { Sun }
import ../rules/layout { Bounds, Layout, radius }
import ../rules/light { Light }
import ../rules/point { Point, normalized, toward }
import ../rules/species { Species }
import ../rules/tree { Shoot, Tree, base }

// A shoot's wood, as a curve that tapers. It's rounded so as to flow into its neighbors.
pub data Piece {
  id: Int,
  shoot: Shoot,
  from: Point,
  to: Point,
  heading: F64,
  from_heading: F64,
  to_heading: F64,
  from_radius: F64,
  to_radius: F64,
  // The share of its length that's hidden inside the wood that it forks from.
  buried: F64,
  // From 0 to 1.
  light: F64,
  is_leafy: Bool,
  // In seasons.
  age: Int,
}

// How far each control point of its Bézier curve is from its end.
pub fn Piece.handle_length(self) -> F64 { F64(@shoot.length) / 3.0 }

pub fn Piece.handles(self) -> (Point, Point) {
  length = @handle_length()
  (@from + toward(@from_heading) * length, @to - toward(@to_heading) * length)
}

// The point that's `share` of the way along the curve.
pub fn Piece.at(self, share: F64) -> Point {
  (first, second) = @handles()
  middle = first.part_way(second, share)
  early = @from.part_way(first, share).part_way(middle, share)
  early.part_way(middle.part_way(second.part_way(@to, share), share), share)
}

pub fn Piece.heading_at(self, share: F64) -> F64 {
  @from_heading + normalized(@to_heading - @from_heading) * share
}

pub fn Piece.radius_at(self, share: F64) -> F64 {
  @from_radius + (@to_radius - @from_radius) * share
}

// Each piece comes after the one that it grows from.
pub data Figure {
  pieces: List<Piece>,
  bounds: Bounds,
  season: Season,
  sun: Sun,
  now: Size,
  species: Species,
}

pub fn Figure.new(tree: Tree, sun: Sun) -> Figure {
  layout = Layout(tree)
  light = Light(tree, layout, sun)
  heirs = heirs_of(tree)
  pieces = tree.ids().map(id => piece_of(tree, id, layout, heirs, F64(light.at(id)) / 100.0))
  Figure {
    pieces,
    bounds: layout.bounds,
    season: season_of(tree.season),
    sun,
    now: tree.season,
    species: tree.species,
  }
}

// A figure for each of these branches of its tree.
pub fn Figure.branches(self, tree: Tree, ids: [Int]) -> List<Figure> {
  ids.map(id => Figure { ..self, pieces: @pieces.filter(piece => tree.is_within(piece.id, id)) })
}

pub fn Figure.is_of(self, tree: Tree) -> Bool {
  @now == tree.season
    and @pieces.size == tree.shoots.size
    and @pieces.all(piece => tree.shoots.get(piece.id) == piece.shoot)
}

// The branch whose wood is nearest to a point, if that's within `slack` of it.
pub fn Figure.branch_near(self, point: Point, slack: F64) -> Int? {
  var nearest: Int? = none, least_gap = slack
  for piece in @pieces {
    gap = point.distance_to_line(piece.from, piece.to) - piece.to_radius
    if piece.id != base and gap < least_gap { (nearest, least_gap) = (some(piece.id), gap) }
  }

  nearest
}

// The thickest child of each shoot, which the eye takes to be the same branch going on.
fn heirs_of(tree: Tree) -> Map<Int, Int> {
  var heirs = Map<Int, Int>()
  for id in tree.ids() {
    shoot = tree.shoot(id)
    rival_wood = heirs.get(shoot.parent).map(rival => tree.shoot(rival).wood) else -1
    if id != base and shoot.wood > rival_wood { heirs[shoot.parent] = id }
  }

  heirs
}

fn piece_of(tree: Tree, id: Int, layout: Layout, heirs: Map<Int, Int>, light: F64) -> Piece {
  shoot = tree.shoot(id)
  pose = layout.pose(id)
  is_heir = heirs.get(shoot.parent) == id
  onward_turn = heirs.get(id).map(heir => tree.shoot(heir).turn) else 0
  own_radius = radius(shoot.wood)
  collar = if id == base { own_radius * 1.1 } else { radius(tree.shoot(shoot.parent).wood) }
  Piece {
    id,
    shoot,
    from: pose.from,
    to: pose.to,
    heading: pose.heading,
    from_heading: pose.heading - F64(shoot.turn) * if is_heir { 0.5 } else { 0.2 },
    to_heading: pose.heading + F64(onward_turn) * 0.5,
    from_radius: min(collar, own_radius + min(0.5 * own_radius + 0.3, 3.0)),
    to_radius: own_radius,
    buried: if is_heir or id == base { 0.0 } else { min(collar / F64(max(shoot.length, 1)), 1.0) },
    light,
    is_leafy: tree.is_leafy(shoot),
    age: tree.season - shoot.born,
  }
}
