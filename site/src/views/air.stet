// The things that move in front of the tree. Neither is drawn for those who've asked for less
// motion.
import browser
import ../bench
import ../paint/brush { fresh_pen }
import ../paint/camera { Camera }
import ../paint/figure { Figure }
import ../paint/weather { draw_cutting, draw_weather }
import ./motion { is_motion_welcome, progress }
import ./surface { surface }

pub view Weather(camera: Camera, ...canvas) {
  live layer = surface()

  task drift {
    run while @layer.canvas is some(canvas)
    restart on camera

    while is_motion_welcome() {
      now = await Window.next_frame()
      pen = fresh_pen(canvas, camera) else return
      draw_weather(pen, bench.today, camera.view(), now / 1000.0)
    }

    // Otherwise the last frame would hang in the air.
    _ = fresh_pen(canvas, camera)
  }

  <canvas aria-hidden="true" on.mount={@layer.attach(element)} ...></canvas>
}

pub view FallingCuttings(cuttings: List<Figure>, camera: Camera, ...canvas) {
  live layer = surface()
  live fall = progress(cuttings, 800.0)

  task paint {
    run while @layer.canvas is some(canvas)
    restart on cuttings, @fall.share

    pen = fresh_pen(canvas, camera) else return
    if @fall.share >= 1.0 { return }
    for cutting in cuttings { draw_cutting(pen, cutting, @fall.share) }
  }

  <canvas
    aria-hidden="true"
    style.opacity={1.0 - @fall.share * @fall.share}
    on.mount={@layer.attach(element)}
    ...
  ></canvas>
}
