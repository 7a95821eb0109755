import browser
import ../paint/bonsai { draw_bonsai }
import ../paint/brush { fresh_pen }
import ../paint/camera { Camera }
import ../paint/figure { Figure }
import ../paint/room { draw_backdrop }
import ../paint/tags { draw_tags }
import ../rules/layout { Bounds }
import ../rules/plan { Tag }
import ./surface { surface }

// A small picture of a tree. Those that are given the same `bounds` are drawn to the same scale.
pub view Portrait(figure: Figure, bounds: Bounds, label: Str, tags: List<Tag> = []) {
  live picture = surface()
  live camera = Camera(bounds, @picture.size.x, @picture.size.y)

  task paint {
    run while @picture.canvas is some(canvas)
    restart on figure, tags, @camera

    pen = fresh_pen(canvas, @camera) else return
    draw_backdrop(pen, @camera.view(), figure.season)
    draw_bonsai(pen, figure, @camera.view())
    draw_tags(pen, figure, tags, 1.0 / @camera.scale)
  }

  <canvas role="img" aria-label={label} on.mount={@picture.attach(element)}></canvas>
}
