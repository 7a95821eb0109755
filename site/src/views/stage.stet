// The large picture of the tree, where the tools are held to it.
import browser
import ../bench
import ../paint/bonsai { draw_bonsai }
import ../paint/brush { fresh_pen }
import ../paint/camera { Camera }
import ../paint/room { draw_room }
import ../preview
import ../rules/future { horizon }
import ../rules/layout { Layout }
import ../rules/point { Point }
import ./ghost_layer { GhostLayer }
import ./surface { surface }

// The picture has room for the tree's next three years, so that it holds still under the pointer.
live room_needed = bench.today.bounds.joined(Layout(preview.untouched_forecast[horizon]).bounds)

pub view Stage() {
  live scene = surface()
  live camera = Camera(@room_needed, @scene.size.x, @scene.size.y)

  task paint {
    run while @scene.canvas is some(canvas)
    restart on bench.today, @camera

    pen = fresh_pen(canvas, @camera) else return
    draw_room(pen, @camera.view(), bench.today.season, bench.today.sun)
    draw_bonsai(pen, bench.today, @camera.view())
  }

  // A finger is given more slack than a mouse.
  fn branch_under(event: PointerEvent) -> Int? {
    slack = if event.touch { 28.0 } else { 18.0 }
    point = @camera.to_world(Point { x: event.x, y: event.y })
    bench.today.branch_near(point, slack / @camera.scale)
  }

  <div
    class="stage"
    role="presentation"
    class.previewing={bench.plan is not none}
    on.pointermove={if not event.touch { bench.hover(branch_under(event)) }}
    on.pointerleave={bench.hover(none)}
    on.click={bench.choose(branch_under(event))}
  >
    <canvas
      class="scene"
      role="img"
      aria-label="Your bonsai"
      on.mount={@scene.attach(element)}
    ></canvas>
    <GhostLayer class="ghosts" camera={@camera}/>
  </div>
}
