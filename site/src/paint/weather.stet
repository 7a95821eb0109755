// What drifts through the air. Each speck's place comes from the time alone, so none is stored.
import browser
import math { pi }
import ../rules/genes { mixed, quirk, share }
import ../rules/layout { Bounds }
import ../rules/point { Point }
import ./brush { Pen, oval }
import ./camera { bench_level }
import ./figure { Figure }
import ./foliage { draw_foliage }
import ./palette { leaf_colors }
import ./wood { draw_wood }

pub fn draw_weather(pen: Pen, figure: Figure, view: Bounds, seconds: F64) {
  match (figure.species, figure.season) {
    (_, :winter) => draw_snowfall(pen, view, seconds)
    (_, :summer) => draw_fireflies(pen, seconds)
    (:cherry, _) | (:maple, :autumn) => draw_falling_leaves(pen, figure, seconds)
    else => {}
  }

  pen.global_alpha = 1.0
}

// A speck lives for about `lifetime` seconds, and is then replaced by one with another gene.
// `age` runs from 0 to 1.
data Speck { gene: u32, age: F64 }

fn Speck.new(number: Int, lifetime: F64, seconds: F64) -> Speck {
  lives = seconds / (lifetime * (1.0 + 0.3 * quirk(7, number))) + share(8, number)
  Speck { gene: mixed(u32(number), lives.floor().to_int_clamped()), age: lives - lives.floor() }
}

// It fades in at the start of its life, and out at the end.
fn Speck.opacity(self) -> F64 { min(4.0 * (@age * pi).sin(), 1.0).clamp(0.0, 1.0) }

fn Speck.sway(self, swings: F64) -> F64 { (swings * pi * @age + 6.0 * share(@gene, 9)).sin() }

fn Speck.falling_from(self, start: Point) -> Point {
  drift = 30.0 * @age * (1.0 + 0.5 * @sway(5.0))
  Point { x: start.x + drift, y: start.y + (bench_level - start.y) * @age }
}

fn draw_snowfall(pen: Pen, view: Bounds, seconds: F64) {
  pen.fill_style = "#f4f8ff"
  for number in 0..70 {
    speck = Speck(number, 13.0, seconds)
    size = 1.4 + 2.2 * share(speck.gene, 1)
    pen.global_alpha = 0.7 * speck.opacity()
    start = Point { x: view.right * quirk(speck.gene, 0), y: view.top }
    oval(pen, speck.falling_from(start), size, size)
  }
}

fn draw_fireflies(pen: Pen, seconds: F64) {
  pen.fill_style = "#f2ff9e"
  for number in 0..9 {
    speck = Speck(number, 6.0, seconds)
    home = Point { x: 300.0 * quirk(speck.gene, 0), y: 220.0 * share(speck.gene, 1) }
    center = home + Point { x: 24.0 * speck.sway(1.3), y: 12.0 * speck.sway(2.6) }
    for (size, opacity) in [(9.0, 0.12), (5.0, 0.25), (2.4, 1.0)] {
      pen.global_alpha = opacity * (speck.age * pi).sin().powi(2)
      oval(pen, center, size, size)
    }
  }
}

fn draw_falling_leaves(pen: Pen, figure: Figure, seconds: F64) {
  colors = leaf_colors(figure.species, figure.season) else return
  for number in 0..14 {
    speck = Speck(number, 8.0, seconds)
    piece = figure.pieces[Int(speck.gene) % figure.pieces.size]
    if not piece.is_leafy { continue }
    pen.fill_style = colors.lit.mixed(colors.accent, share(speck.gene, 1)).css()
    pen.global_alpha = speck.opacity()
    flutter = 1.0 + 3.0 * speck.sway(11.0).abs()
    oval(pen, speck.falling_from(piece.to), 7.0, flutter, turn: speck.sway(5.0))
  }
}

// A branch that has been cut off tips over and drops. `fallen` runs from 0 to 1.
pub fn draw_cutting(pen: Pen, cutting: Figure, fallen: F64) {
  pivot = cutting.pieces[0].from
  pen.save()
  pen.translate(pivot.x, pivot.y - 150.0 * fallen * fallen)
  pen.rotate(-(0.5 * fallen * fallen).copysign(cutting.pieces[0].heading))
  pen.translate(-pivot.x, -pivot.y)
  draw_wood(pen, cutting.pieces, cutting.sun)
  draw_foliage(pen, cutting, [:behind, :middle, :front])
  pen.restore()
}
