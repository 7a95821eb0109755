// The large picture of the tree.
import browser
import ../paint/bonsai { draw_bonsai }
import ../paint/brush { fresh_pen }
import ../paint/camera { Camera }
import ../paint/figure { Figure }
import ../paint/room { draw_room }
import ./surface { surface }

pub view Stage(figure: Figure) {
  live scene = surface()
  live camera = Camera(figure.bounds, @scene.size.x, @scene.size.y)

  task paint {
    run while @scene.canvas is some(canvas)
    restart on figure, @camera

    pen = fresh_pen(canvas, @camera) else return
    draw_room(pen, @camera.view(), figure.season, figure.sun)
    draw_bonsai(pen, figure, @camera.view())
  }

  <div class="stage">
    <canvas
      class="scene"
      role="img"
      aria-label="Your bonsai"
      on.mount={@scene.attach(element)}
    ></canvas>
  </div>
}
