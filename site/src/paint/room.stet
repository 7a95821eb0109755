// Draws the wall behind the tree, and the evening that shows through its round window.
import browser
import ../rules/calendar { Season }
import ../rules/care { Sun }
import ../rules/layout { Bounds }
import ../rules/point { Point, toward }
import ./brush { Pen, fade, oval, trace_circle }
import ./camera { bench_level }
import ./color { Color, rgb }
import ./palette { Sky, sky_of }

pub fn draw_room(pen: Pen, view: Bounds, season: Season, sun: Sun) {
  sky = sky_of(season)
  radius = min((view.top - bench_level) * 0.53, view.right * 1.12)
  center = Point { y: bench_level + radius * 0.83 }
  pen.fill_style = glow(pen, center, radius * 2.0, sky.wall.mixed(sky.horizon, 0.2), sky.wall)
  fill(pen, view)
  pen.save()
  pen.begin_path()
  trace_circle(pen, center, radius)
  pen.stroke_style = sky.wall.mixed(rgb(0x000000), 0.45).css()
  pen.line_width = radius * 0.045
  pen.stroke()
  pen.clip()
  pen.translate(center.x, center.y)
  pen.scale(radius, radius)
  draw_evening(pen, sky, sun)
  pen.restore()
}

// A plain sky, for a picture that's too small for the window.
pub fn draw_backdrop(pen: Pen, view: Bounds, season: Season) {
  sky = sky_of(season)
  colors = [sky.top.mixed(sky.wall, 0.35).css(), sky.top.mixed(sky.horizon, 0.55).css()]
  pen.fill_style = fade(pen, Point { y: view.top }, Point { y: bench_level }, colors)
  fill(pen, view)
}

fn fill(pen: Pen, area: Bounds) {
  pen.fill_rect(area.left, area.bottom, area.right - area.left, area.top - area.bottom)
}

fn glow(pen: Pen, center: Point, radius: F64, inner: Color, outer: Color) -> CanvasGradient {
  gradient = pen.create_radial_gradient(center.x, center.y, 0, center.x, center.y, radius)
  gradient.add_color_stop(0, inner.css())
  gradient.add_color_stop(1, outer.css())
  gradient
}

// Here the window has a radius of 1, and its middle is the origin.
fn draw_evening(pen: Pen, sky: Sky, sun: Sun) {
  pen.fill_style =
    fade(pen, Point { y: 0.9 }, Point { y: -0.5 }, [sky.top.css(), sky.horizon.css()])
  pen.fill_rect(-1, -1, 2, 2)
  draw_sun(pen, toward(sun.lean * 2.2) * 0.82)
  for ridge in 0..4 {
    nearness = F64(ridge + 1) / 4.0
    level = -0.05 - 0.55 * nearness
    color = sky.horizon.mixed(sky.hills, 0.15 + 0.85 * nearness)
    mist = [color.css(), color.mixed(sky.horizon, 0.55).css()]
    pen.fill_style = fade(pen, Point { y: level + 0.08 }, Point { y: level - 0.3 }, mist)
    draw_ridge(pen, level, F64(ridge) * 2.4)
  }
}

fn draw_sun(pen: Pen, center: Point) {
  halo = pen.create_radial_gradient(center.x, center.y, 0.05, center.x, center.y, 0.7)
  halo.add_color_stop(0, "rgb(255 226 180 / 0.4)")
  halo.add_color_stop(0.3, "rgb(255 226 180 / 0.13)")
  halo.add_color_stop(1, "rgb(255 226 180 / 0)")
  pen.fill_style = halo
  pen.fill_rect(-1, -1, 2, 2)
  pen.fill_style = "#fbe9c6"
  oval(pen, center, 0.15, 0.15)
}

fn draw_ridge(pen: Pen, level: F64, phase: F64) {
  pen.begin_path()
  pen.move_to(-1, -1)
  for step in -50..=50 {
    x = F64(step) / 50.0
    swell = 0.09 * (2.7 * x + phase).sin() - 0.07 * (4.1 * x - 2.0 * phase).sin().abs()
    pen.line_to(x, level + swell + 0.012 * (19.0 * x + phase).sin())
  }

  pen.line_to(1, -1)
  pen.fill()
}
