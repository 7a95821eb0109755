// The two futures side by side, with a slider to choose how far ahead they are.
import icons { Icon }
import ../bench
import ../paint/figure { Figure }
import ../preview
import ../rules/calendar { date_of, span_of }
import ../rules/future { horizon }
import ../rules/layout { Bounds }
import ../rules/outlook { Outlook, trunk_width }
import ./modal { Modal }
import ./portrait { Portrait }
import ./toolbox { ToolIcon }

pub view Futures() {
  var is_enlarged = false

  <SideBySide class="futures" aria-label="Futures">
    <button class="ghost small" on.click={@is_enlarged = true}>
      <Icon name={icons.maximize_2}/>"Enlarge"
    </button>
  </SideBySide>
  if @is_enlarged {
    <Modal class="enlarged" aria-label="The futures" on.close={@is_enlarged = false}>
      <SideBySide><button on.click={@is_enlarged = false}>"Close"</button></SideBySide>
    </Modal>
  }
}

// `children` is a button, which goes beside the slider.
view SideBySide(children: view(), ...section) {
  live date = date_of(preview.baseline.tree.season)
  live when = if preview.seasons_ahead == 0 {
    "Today"
  } else {
    "In {span_of(preview.seasons_ahead)}"
  }

  <section ...>
    <header>
      <h2>{@when}</h2>
      <span class="muted">{@date}</span>
    </header>
    <div class="controls">
      <input
        type="range"
        class.shielded={preview.shield_slider.running}
        aria-label="Seasons ahead"
        aria-valuetext={@date}
        min="0"
        max={horizon}
        value={preview.seasons_ahead}
        on.input={preview.look_ahead(value)}
      />
      children()
    </div>
    <div class="pair">
      <Future
        class="baseline"
        title={preview.comparison.baseline_title}
        outlook={preview.baseline}
        figure={preview.baseline_figure}
        bounds={preview.shared_bounds}
      />
      if preview.planned is some(outlook) and preview.planned_figure is some(figure) {
        <Future
          class="planned"
          title={preview.comparison.planned_title}
          outlook={outlook}
          figure={figure}
          bounds={preview.shared_bounds}
        />
      } else {
        <p class="blank">
          <ToolIcon tool={bench.tool}/>
          match bench.tool {
            :shears => "Hold the shears over a branch to see another future."
            :wire => "Bend a branch to see another future."
          }
        </p>
      }
    </div>
  </section>
}

view Future(title: Str, outlook: Outlook, figure: Figure, bounds: Bounds, ...article) {
  <article ...>
    <h3>{title}</h3>
    <Portrait figure={figure} bounds={bounds} label={title}/>
    <dl>
      <div><dt>"Growing tips"</dt><dd>{outlook.tree.shoots.count((_, it) => it.has_tip)}</dd></div>
      <div><dt>"Lost to shade"</dt><dd>{outlook.lost}</dd></div>
      <div><dt>"Trunk"</dt><dd>"{trunk_width(outlook.tree).to_fixed(1)} mm"</dd></div>
    </dl>
  </article>
}
