// Draws a plan's marks, as numbered tags that are tied to their branches.
import browser
import ../rules/plan { Tag }
import ../rules/point { Point, toward }
import ./brush { Pen, line, oval, trace_circle }
import ./figure { Figure, Piece }
import ./tools { bite_of }

const ink = "#1a0d08"

// The same colors are in views/plan_panel.css.
fn color_of(tag: Tag) -> Str {
  if tag.is_idle { "#8f8a84" } else if tag.mark == :cut { "#ff6a55" } else { "#e8c55a" }
}

// A tag is as large on any screen, so it's measured in pixels, which are `pixel` millimeters wide.
pub fn draw_tags(pen: Pen, figure: Figure, tags: [Tag], pixel: F64) {
  for piece in figure.pieces {
    if tags.first_where(it => it.branch == piece.id) is some(tag) {
      draw_tag(pen, piece, tag, pixel)
    }
  }
}

// A tag stands on the upper side of its branch.
pub fn tag_center(piece: Piece, pixel: F64) -> Point {
  bite_of(piece)
    + toward(piece.heading - 90.0.copysign(piece.heading)) * (piece.from_radius + 17.0 * pixel)
}

fn draw_tag(pen: Pen, piece: Piece, tag: Tag, pixel: F64) {
  (bite, center) = (bite_of(piece), tag_center(piece, pixel))
  pen.stroke_style = color_of(tag)
  match tag.mark {
    :cut => line(pen, center, bite.part_way(center, -0.5), 2.5 * pixel)
    :wire(degrees) => {
      // A dotted line points the way that the branch would be bent.
      line(pen, center, bite, 1.5 * pixel)
      pen.set_line_dash([pixel, 5.0 * pixel])
      line(pen, bite, bite + toward(piece.heading + F64(degrees)) * 45.0, 3.0 * pixel)
      pen.set_line_dash(List<F64>())
    }
  }

  // A dark rim sets it off from autumn leaves.
  for (color, width) in [(ink, 23.0), (color_of(tag), 19.0)] {
    pen.fill_style = color
    oval(pen, center, width * pixel, width * pixel)
  }

  pen.save()
  pen.translate(center.x, center.y)
  pen.scale(pixel, -pixel)
  pen.fill_style = ink
  pen.font = "bold 12px sans-serif"
  pen.text_align = :center
  pen.fill_text("{tag.number}", 0, 4.3, max_width: 16)
  pen.restore()
}

// Picks out one mark from among the rest.
pub fn draw_found(pen: Pen, figure: Figure, tag: Tag, pixel: F64) {
  piece = figure.pieces.first_where(it => it.id == tag.branch) else return
  pen.begin_path()
  trace_circle(pen, bite_of(piece), piece.from_radius + 34.0 * pixel)
  for (color, width) in [("rgb(0 0 0 / 0.6)", 8.0), ("#fff", 3.5)] {
    pen.stroke_style = color
    pen.line_width = width * pixel
    pen.stroke()
  }

  line(pen, bite_of(piece), piece.to, 3.5 * pixel)
  draw_tag(pen, piece, tag, pixel)
}
