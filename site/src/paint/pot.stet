// Draws the bench, the pot, and the moss in it.
import browser
import ../rules/calendar { Season }
import ../rules/genes { quirk, share }
import ../rules/layout { Bounds }
import ../rules/point { Point }
import ../rules/tree { Shoot }
import ./brush { Pen, fade, line, oval }
import ./camera { bench_level }
import ./color { Color, rgb }
import ./figure { Piece }

const half_width = 128.0
const rim_level = -12.0

// None of the pot or its moss is higher than this.
pub const moss_level = 5.0

pub fn draw_bench(pen: Pen, view: Bounds) {
  (back, edge) = (bench_level + 20.0, bench_level - 16.0)
  width = view.right - view.left
  pen.fill_style = fade(pen, Point { y: back }, Point { y: edge }, ["#2b1f19", "#4a3426"])
  pen.fill_rect(view.left, edge, width, back - edge)
  pen.fill_style = fade(pen, Point { y: edge }, Point { y: edge - 40.0 }, ["#221712", "#080605"])
  pen.fill_rect(view.left, edge, width, 2.0 * (view.bottom - edge))
  pen.stroke_style = "rgb(255 220 170 / 0.16)"
  line(pen, Point { x: view.left, y: edge }, Point { x: view.right, y: edge }, 0.8)
  pen.fill_style = "rgb(0 0 0 / 0.14)"
  for spread in [0.0, 14.0, 30.0, 50.0] {
    oval(pen, Point { y: bench_level + 1.0 }, 2.0 * half_width + spread, 12.0 + spread / 4.0)
  }
}

pub fn draw_pot(pen: Pen) {
  floor = bench_level + 8.0
  pen.fill_style = "#16262b"
  for x in [-98.0, 68.0] { slab(pen, x, bench_level, 30.0, 12.0) }
  glaze: List<Text> = ["#2b4d55", "#4b7c80", "#3a666d", "#2a4b54", "#1b3139"]
  pen.fill_style = fade(pen, Point { x: -half_width }, Point { x: half_width }, glaze)
  pen.begin_path()
  pen.move_to(6.0 - half_width, rim_level)
  pen.quadratic_curve_to(8.0 - half_width, floor, 26.0 - half_width, floor)
  pen.line_to(half_width - 26.0, floor)
  pen.quadratic_curve_to(half_width - 8.0, floor, half_width - 6.0, rim_level)
  pen.fill()
  shadow: List<Text> = [
    "rgb(0 0 0 / 0.55)", "rgb(0 0 0 / 0.05)", "rgb(0 0 0 / 0.1)", "rgb(0 0 0 / 0.4)",
  ]
  pen.save()
  pen.fill_style = fade(pen, Point { y: rim_level - 5.0 }, Point { y: floor }, shadow)
  pen.fill()
  pen.restore()
  slab(pen, -half_width, rim_level - 8.0, 2.0 * half_width, 9.0)
  pen.stroke_style = "rgb(220 245 240 / 0.3)"
  line(pen, Point { x: 4.0 - half_width, y: rim_level }, Point { x: 70.0, y: rim_level }, 0.9)
}

fn slab(pen: Pen, x: F64, y: F64, width: F64, height: F64) {
  pen.begin_path()
  pen.round_rect(x, y, width, height, 3.0)
  pen.fill()
}

// The roots spread over the soil, and swell as the trunk does.
pub fn roots_of(trunk: Piece) -> List<Piece> {
  size = trunk.to_radius
  [-2.5, 2.3, -1.1, 1.0].map(spread => Piece {
    ..trunk,
    shoot: Shoot { ..trunk.shoot, length: (size * 1.8).to_int_clamped(0, 200) },
    from: trunk.at(0.8) + Point { x: 0.1 * size * spread },
    to: Point { x: size * spread, y: -5.0 },
    from_heading: 180.0 - 6.0 * spread + trunk.heading,
    to_heading: 180.0 - 31.0 * spread,
    from_radius: size * 0.74,
    to_radius: size * 0.2,
  })
}

table moss_colors(season: Season) -> (Color, Color) {
  :spring or :summer => (rgb(0x1f3318), rgb(0x6c8f38))
  :autumn            => (rgb(0x252c16), rgb(0x727a33))
  :winter            => (rgb(0x8797ad), rgb(0xf0f4fa))
}

pub fn draw_moss(pen: Pen, season: Season) {
  (dark, pale) = moss_colors(season)
  for i in 0..260 {
    across = quirk(1, i)
    height = share(2, i)
    mound = 11.0 * (1.0 - across * across)
    size = 4.0 + 8.0 * (1.0 - F64(i) / 260.0)
    pen.fill_style = dark.mixed(pale, F64(i) / 400.0 + 0.4 * height * share(3, i)).css()
    center = Point { x: across * (half_width - 12.0), y: rim_level + 1.0 + mound * height }
    oval(pen, center, size * 1.5, size * 0.7)
  }
}
