// The room and the tree as they are today. When the season changes, the old picture fades away.
import browser
import ../bench
import ../paint/bonsai { draw_bonsai }
import ../paint/brush { fresh_pen }
import ../paint/camera { Camera }
import ../paint/room { draw_room }
import ./motion { progress }
import ./surface { surface }

pub view Scene(picture: surface, camera: Camera, is_dimmed: Bool) {
  live afterimage = surface()
  live fade = progress((bench.today.now, bench.today.sun), 600.0)

  task paint {
    run while picture.canvas is some(canvas)
    restart on bench.today, camera

    if @afterimage.canvas is some(previous) { copy_picture(canvas.element, previous.element) }
    pen = fresh_pen(canvas, camera) else return
    draw_room(pen, camera.view(), bench.today.season, bench.today.sun)
    draw_bonsai(pen, bench.today, camera.view())
  }

  <div class="pictures" class.dimmed={is_dimmed}>
    <canvas
      class="scene"
      role="img"
      aria-label="Your bonsai"
      on.mount={picture.attach(element)}
    ></canvas>
    <canvas
      aria-hidden="true"
      style.opacity={1.0 - @fade.share}
      on.mount={@afterimage.attach(element)}
    ></canvas>
  </div>
}

fn copy_picture(from: HTMLCanvasElement, to: HTMLCanvasElement) {
  to.width = from.width
  to.height = from.height
  pen = to.get_context("2d") else return
  pen.draw_image(from, 0, 0)
}
