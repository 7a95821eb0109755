// What happens in a forecast, summed up as far as one of its seasons.
import ./layout { radius }
import ./tree { Tree, base }

pub data Outlook {
  tree: Tree,
  // For each of today's shoots whose bud wakes, the season when it first does.
  woken: Map<Int, Size>,
  // How many shoots die in the shade and fall.
  lost: Int,
}

pub fn Outlook.new(forecast: [Tree], seasons: Size) -> Outlook {
  require seasons < forecast.size

  first_new_id = forecast[0].next_id
  var woken = Map<Int, Size>(), lost = 0
  for n in 1..=seasons {
    lost += forecast[n - 1].shoots.count((id, _) => not forecast[n].shoots.has(id))
    for id, shoot in forecast[n].shoots {
      is_from_todays_bud = shoot.is_side and shoot.parent < first_new_id <= id
      if is_from_todays_bud and not woken.has(shoot.parent) { woken[shoot.parent] = shoot.born }
    }
  }

  Outlook { tree: forecast[seasons], woken, lost }
}

// The buds that wake in this future, but sleep on in the other.
pub fn Outlook.woken_only_here(self, other: Outlook) -> List<Int> {
  claim every id: Int {
    result.has(id) == (@woken.has(id) and not other.woken.has(id))
  }

  @woken.keys().filter(id => not other.woken.has(id))
}

// In millimeters, at the soil.
pub fn trunk_width(tree: Tree) -> F64 { 2.0 * radius(tree.shoot(base).wood) }
