// The plan's marks, over the tree and its ghosts.
import browser
import ../bench
import ../paint/brush { fresh_pen }
import ../paint/camera { Camera }
import ../paint/tags { draw_found, draw_tags }
import ./surface { surface }

pub view TagLayer(camera: Camera, ...canvas) {
  live layer = surface()

  task paint {
    run while @layer.canvas is some(canvas)
    restart on camera, bench.today, bench.tags, bench.found

    pen = fresh_pen(canvas, camera) else return
    draw_tags(pen, bench.today, bench.tags, 1.0 / camera.scale)
    tag = bench.tags.first_where(it => it.branch == bench.found) else return
    draw_found(pen, bench.today, tag, 1.0 / camera.scale)
  }

  <canvas aria-hidden="true" on.mount={@layer.attach(element)} ...></canvas>
}
