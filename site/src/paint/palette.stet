// The colors of each season.
import ../rules/calendar { Season }
import ../rules/species { Species }
import ./color { Color, rgb }

pub data Sky { top: Color, horizon: Color, hills: Color, wall: Color }

fn dusk(top: Int, horizon: Int, hills: Int, wall: Int) -> Sky {
  Sky { top: rgb(top), horizon: rgb(horizon), hills: rgb(hills), wall: rgb(wall) }
}

pub table sky_of(season: Season) -> Sky {
  :spring => dusk(0x3d4a70, 0xc9949a, 0x3a3d5c, 0x181a24)
  :summer => dusk(0x23506a, 0xa9b48c, 0x22444c, 0x121c1f)
  :autumn => dusk(0x2c3a5a, 0xb88c68, 0x33304a, 0x1a171d)
  :winter => dusk(0x3f5274, 0xa9b8cc, 0x4a5b7a, 0x151a23)
}

// Leaves run from `shaded` to `lit`, and a few of them are `accent`.
pub data LeafColors { shaded: Color, lit: Color, accent: Color }

fn leaves(shaded: Int, lit: Int, accent: Int) -> LeafColors {
  LeafColors { shaded: rgb(shaded), lit: rgb(lit), accent: rgb(accent) }
}

// It's none while the tree is bare.
pub table leaf_colors(species: Species, season: Season) -> LeafColors? {
  :maple  | :spring            => leaves(0x2f5224, 0xb5d65a, 0xe9c079)
  :maple  | :summer            => leaves(0x12301d, 0x5fa341, 0xa9cf5a)
  :maple  | :autumn            => leaves(0x4d1014, 0xe5462a, 0xf9ab3c)
  :cherry | :spring            => leaves(0x8a3f63, 0xffcfe0, 0xffffff)
  :cherry | :summer            => leaves(0x15331f, 0x6aa84f, 0xa5c965)
  :cherry | :autumn            => leaves(0x5a2a10, 0xf0a52e, 0xe2572b)
  :pine   | :spring            => leaves(0x0c2419, 0x579a52, 0xc4d674)
  :pine   | :summer or :autumn => leaves(0x0a2018, 0x428a55, 0x86b563)
  :pine   | :winter            => leaves(0x0c1f1f, 0x4a7f70, 0xffffff)
  _       | :winter            => none
}
