// What's laid over the tree while it has marks, or a tool is held to it.
import browser
import ../bench
import ../paint/brush { fresh_pen }
import ../paint/camera { Camera }
import ../paint/ghost { draw_ghosts }
import ../paint/tools { draw_shears, draw_wire_handle }
import ../preview
import ./motion { progress }
import ./surface { surface }

pub view GhostLayer(camera: Camera, ...canvas) {
  live layer = surface()
  live creep =
    progress((if bench.in_hand is none { none } else { bench.branch }, bench.has_marks), 650.0)
  live season = F64(bench.today.now) + F64(preview.seasons_ahead) * @creep.share

  task paint {
    run while @layer.canvas is some(canvas)
    restart on camera, preview.ghosts, @season, bench.held_piece, bench.tool, bench.bend

    pen = fresh_pen(canvas, camera) else return
    if preview.ghosts is some(ghosts) { draw_ghosts(pen, ghosts, @season) }
    piece = bench.held_piece else return
    match bench.tool {
      :shears => draw_shears(pen, piece)
      :wire => draw_wire_handle(pen, piece, bench.bend)
    }
  }

  <canvas aria-hidden="true" on.mount={@layer.attach(element)} ...></canvas>
}
