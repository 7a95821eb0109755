// The large picture of the tree, where the tools are held to it. The tree lives in storage, so the
// claims here say that nothing the pointer does to the picture can change it.
import browser
import ../bench
import ../commands
import ../decisions
import ../paint/camera { Camera, stage_bounds }
import ../paint/tools { knob_of }
import ../preview
import ../rules/future { horizon }
import ../rules/point { Point }
import ./air { FallingCuttings, Weather }
import ./ghost_layer { GhostLayer }
import ./scene { Scene }
import ./surface { surface }
import ./tag_layer { TagLayer }
import ./wire_drag { wire_drag }

live room_needed = stage_bounds(bench.garden.tree, preview.left_alone[horizon])

// A tap ends in a click on whatever is under the finger by then, such as a button that the tap has
// brought up. This stops that click, and takes the focus as it would have. A scroll has no click.
fn keep_taps(stage: HTMLElement) {
  stage.on_touchend(event => {
    if not event.cancelable { return }
    event.prevent_default()
    stage.focus(focus_visible: false, prevent_scroll: true)
  })
}

pub view Stage() {
  live scene = surface()
  live drag = wire_drag()
  live camera = Camera(@room_needed, @scene.size.x, @scene.size.y)

  // The pointer that has pressed here with the shears. A press that began elsewhere isn't a click.
  var shears_pointer: Int? = none

  fn point_of(event: PointerEvent) -> Point { @camera.to_world(Point { x: event.x, y: event.y }) }

  // A finger is given more slack than a mouse.
  fn branch_under(event: PointerEvent) -> Int? {
    slack = if event.touch { 28.0 } else { 18.0 }
    bench.today.branch_near(point_of(event), slack / @camera.scale)
  }

  // The wire takes hold at once, since it's dragged. The shears wait for the release, so that a
  // finger can still scroll the page.
  fn press(event: PointerEvent) {
    claim never uses Storage

    if event.button != 0 { return }
    if bench.tool == :shears { @shears_pointer = event.id }
    if bench.tool != :wire or @drag.is_active { return }
    is_on_knob = bench.chosen is not none
      and bench.held_piece is some(piece)
      and (point_of(event) - knob_of(piece, bench.bend)).length() * @camera.scale < 20.0
    if not is_on_knob { bench.choose(branch_under(event)) }
    if bench.chosen is not none { @drag.begin(event.id, point_of(event)) }
  }

  fn release(event: PointerEvent) {
    claim never uses Storage

    if @shears_pointer == event.id {
      @shears_pointer = none
      bench.choose(branch_under(event))
    }

    @drag.finish(event.id)
  }

  fn move(event: PointerEvent) {
    claim never uses Storage

    @drag.follow(event.id, point_of(event))
    if not event.touch { bench.hover(branch_under(event)) }
  }

  <div
    id="stage"
    class="stage {bench.tool.name}"
    class.previewing={preview.planned is not none}
    class.over-branch={bench.branch is not none}
    role="application"
    aria-label="Your bonsai. Use the arrow keys to choose a branch."
    tabindex="0"
    on.mount={keep_taps(element)}
    on.keydown={commands.press_on_the_tree(event)}
    on.pointerdown={press(event)}
    on.pointermove={move(event)}
    on.pointerup={release(event)}
    on.pointercancel={
      @shears_pointer = none
      @drag.cancel(event.id)
    }
    on.pointerleave={bench.hover(none)}
  >
    <Scene picture={@scene} camera={@camera} is_dimmed={preview.planned is not none}/>
    <Weather class="weather" camera={@camera}/>
    if not decisions.cuttings.is_empty() {
      <FallingCuttings class="cutting" cuttings={decisions.cuttings} camera={@camera}/>
    }
    <GhostLayer class="ghosts" camera={@camera}/>
    if bench.has_marks { <TagLayer class="tags" camera={@camera}/> }
  </div>
}
