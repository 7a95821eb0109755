// Colors that can be mixed, which a canvas's own can't.

pub data Color { red: F64, green: F64, blue: F64 }
pub Color is vector

// From a number such as 0xff8800.
pub fn rgb(hex: Int) -> Color {
  Color { red: F64(hex >> 16), green: F64((hex >> 8) & 255), blue: F64(hex & 255) }
}

pub fn Color.mixed(self, other: Color, share: F64) -> Color {
  self + (other - self) * share.clamp(0.0, 1.0)
}

pub fn Color.css(self, opacity: F64 = 1.0) -> Text {
  "rgb({@red.round()} {@green.round()} {@blue.round()} / {opacity})"
}

expect rgb(0xff0000).mixed(rgb(0x0000ff), 0.2) == rgb(0xcc0033)
