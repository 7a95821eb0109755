// The gallery of shapes that were passed up.
import icons { Icon }
import ../bench
import ../decisions
import ../gallery
import ../paint/figure { Figure }
import ../preview
import ../rules/calendar { date_of }
import ../rules/keepsake { Keepsake }
import ../rules/marking_again { PassedUp, marks_for, shortfall_of }
import ./modal { Modal }
import ./portrait { Portrait }

// Each picture takes a moment to paint, so they're shown this many at a time.
const batch_size = 12

fn remark() -> Text? {
  match gallery.status {
    :loading => "The gallery is loading…"
    :unreadable => "The gallery couldn’t be read."
    :ready if gallery.damaged_count > 0 =>
      "{gallery.damaged_count.with_noun("more shape", "more shapes")} couldn’t be read."
    :ready if gallery.keys.is_empty() =>
      "Each time you cut, wire or leave a branch, the future that you didn’t choose will hang here."
    :ready => none
  }
}

pub view GalleryWall() {
  var shown = batch_size
  var open_key: Text? = none

  fn go_to_the_tree() {
    @open_key = none
    preview.shield_slider()
    Window.focus("stage")
    Window.scroll_into_view("stage")
  }

  <section class="gallery" id="gallery" aria-labelledby="gallery-title" tabindex="-1">
    <h2 id="gallery-title">"Shapes you passed up"</h2>
    if remark() is some(text) { <p class="muted">{text}</p> }
    <ul>
      for shape_key in gallery.keys[..min(@shown, gallery.keys.size)] {
        keepsake = gallery.get(shape_key) else continue
        <li><Frame keepsake={keepsake} on.open={@open_key = shape_key}/></li>
      }
    </ul>
    if gallery.keys.size > @shown {
      <button on.click={@shown += batch_size}>"Show older shapes"</button>
    }
    if @open_key is some(shape_key) and gallery.get(shape_key) is some(keepsake) {
      <OpenedShape
        shape_key={shape_key}
        keepsake={keepsake}
        on.close={@open_key = none}
        on.marked={go_to_the_tree()}
      />
    }
  </section>
}

view Frame(keepsake: Keepsake, on.open) {
  live figure = Figure(keepsake.tree, keepsake.sun)

  <button class="plain frame" on.click={on.open()}>
    <Portrait figure={@figure} bounds={@figure.bounds} label="A bonsai"/>
    <b>{keepsake.title()}</b>
    <small class="muted">"{keepsake.tree.species.label} · {date_of(keepsake.decided_in)}"</small>
  </button>
}

view OpenedShape(shape_key: Str, keepsake: Keepsake, on.close, on.marked) {
  live figure = Figure(keepsake.tree, keepsake.sun)
  live stood = keepsake.origin.map(it => Figure(it.tree, keepsake.sun))
  live bounds = @figure.bounds.joined(bench.today.bounds).joined(@stood?.bounds else @figure.bounds)

  <Modal class="opened-shape" aria-label={keepsake.title()} on.close={on.close()}>
    <h2>"{keepsake.title()} in {date_of(keepsake.decided_in).lower_ascii()}"</h2>
    <div class="pair">
      if keepsake.origin is some(origin) and @stood is some(stood) {
        <figure>
          <Portrait
            figure={stood}
            bounds={@bounds}
            label="The tree as it stood"
            tags={origin.plan.tags(origin.tree)}
          />
          <figcaption>"As it stood, marked for {origin.plan.tally(origin.tree)}"</figcaption>
        </figure>
      }
      <figure>
        <Portrait figure={@figure} bounds={@bounds} label="The shape you passed up"/>
        <figcaption>"Passed up: {date_of(keepsake.tree.season).lower_ascii()}"</figcaption>
      </figure>
      <figure>
        <Portrait figure={bench.today} bounds={@bounds} label="Your tree today"/>
        <figcaption>"Your tree today: {date_of(bench.today.now).lower_ascii()}"</figcaption>
      </figure>
    </div>
    for line in shortfall_of(keepsake, bench.garden.tree) { <p class="shortfall">{line}</p> }
    <footer>
      <TakeDownButton shape_key={shape_key} on.taken_down={on.close()}/>
      if PassedUp(keepsake, bench.garden.tree) is :on_this_tree(_) {
        <MarkAgainButton keepsake={keepsake} on.marked={on.marked()}/>
      }
      <button autofocus on.click={on.close()}>"Close"</button>
    </footer>
  </Modal>
}

// The claims in app.stet let this change the marks, so it holds nothing but its button.
pub view MarkAgainButton(keepsake: Keepsake, on.marked) {
  fn mark_again() {
    decisions.mark_again(keepsake)
    on.marked()
  }

  <button
    class="primary"
    disabled={marks_for(keepsake, bench.garden.tree).marks.is_empty()}
    on.click={mark_again()}
  >
    <Icon name={icons.tag}/>"Mark it again"
  </button>
}

// The claims in app.stet let this take a shape down, so it holds nothing but its button.
pub view TakeDownButton(shape_key: Str, on.taken_down) {
  fn take_down() {
    gallery.forget(shape_key)
    on.taken_down()
  }

  <button class="ghost" on.click={take_down()}><Icon name={icons.trash}/>"Take it down"</button>
}
