// What happens in a forecast, summed up as far as one of its seasons.
import ./buds { holds }
import ./care { Sun }
import ./layout { Layout, radius }
import ./light { Light }
import ./tree { Tree, base }

pub data Outlook {
  tree: Tree,
  // For each of today's shoots whose bud wakes, the season when it first does.
  woken: Map<Int, Size>,
  // How many shoots die in the shade and fall.
  lost: Int,
}

pub fn Outlook.new(forecast: [Tree], seasons: Size) -> Outlook {
  require seasons < forecast.size

  first_new_id = forecast[0].next_id
  var woken = Map<Int, Size>(), lost = 0
  for n in 1..=seasons {
    lost += forecast[n - 1].shoots.count((id, _) => not forecast[n].shoots.has(id))
    for id, shoot in forecast[n].shoots {
      is_from_todays_bud = shoot.is_side and shoot.parent < first_new_id <= id
      if is_from_todays_bud and not woken.has(shoot.parent) { woken[shoot.parent] = shoot.born }
    }
  }

  Outlook { tree: forecast[seasons], woken, lost }
}

// The buds that wake in this future, but sleep on in the other.
pub fn Outlook.woken_only_here(self, other: Outlook) -> List<Int> {
  claim every id: Int {
    result.has(id) == (@woken.has(id) and not other.woken.has(id))
  }

  @woken.keys().filter(id => not other.woken.has(id))
}

// The two things that decide whether a joint's bud wakes.
pub data Reading { light: Int, hold: Int }

fn reading(tree: Tree, joint: Int, sun: Sun) -> Reading {
  Reading { light: Light(tree, Layout(tree), sun).at(joint), hold: holds(tree).at(joint) }
}

// When a bud wakes, and the reading that wakes it, which is that of the season before.
pub data Waking { season: Size, reading: Reading }

// What a cut does at the joint where it's made.
pub data Stump { shoots_removed: Int, before: Reading, after: Reading, waking: Waking? }

pub fn Stump.new(tree: Tree, branch: Int, forecast: [Tree], sun: Sun) -> Stump {
  joint = tree.shoot(branch).parent
  wakes_in = Outlook(forecast, forecast.size - 1).woken.get(joint)
  Stump {
    shoots_removed: tree.shoots.size - forecast[0].shoots.size,
    before: reading(tree, joint, sun),
    after: reading(forecast[0], joint, sun),
    waking: wakes_in.map(season => {
      Waking { season, reading: reading(forecast[season - 1 - tree.season], joint, sun) }
    }),
  }
}

// In millimeters, at the soil.
pub fn trunk_width(tree: Tree) -> F64 { 2.0 * radius(tree.shoot(base).wood) }
