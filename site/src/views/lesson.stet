// Says what the plan would do, and why.
import ../bench
import ../preview
import ../rules/buds { waking_margin }
import ../rules/calendar { date_of, seasons_a_year }
import ../rules/outlook { Stump }
import ../rules/wiring { bend_in_words, bend_step }

// Why marking what's in hand would leave the plan's work as it is.
fn why_no_difference() -> Text? {
  (branch, mark) = (try bench.branch, try bench.in_hand)
  if bench.garden.plan.is_idle(bench.garden.tree, branch) {
    return "Your plan already cuts this wood off, so a mark here would be idle."
  }

  if bench.garden.plan.marks.get(branch) == mark { "This is already in your plan." } else { none }
}

pub view Lesson() {
  <section class="lesson" aria-label="What it would do" aria-live="polite">
    if preview.stump is some(stump) {
      <p class="summary">
        "This cut takes off {stump.shoots_removed.with_noun("shoot", "shoots")}, and "
        <Wakening/>
      </p>
      <BudAtCut stump={stump}/>
    } else if bench.tool == :wire and bench.chosen is not none {
      <Bending/>
    } else if why_no_difference() is some(reason) {
      <p class="summary">{reason}</p>
    } else if bench.has_marks {
      <p class="summary">
        "The plan takes off {preview.shoots_removed.with_noun("shoot", "shoots")}, and "
        <Wakening/>
      </p>
      <p class="muted">
        "Cuts come first. Wires then go on what’s left, outermost first. A mark on wood that’s cut off is idle."
      </p>
    } else {
      <ul>
        <li><b>"Tips hold back buds."</b>" Cut some off, and buds behind them wake."</li>
        <li><b>"Leaves build wood."</b>" A leafy branch thickens all the way to the soil."</li>
        <li><b>"Shade weakens twigs."</b>" They fade to straw, and fall in winter."</li>
      </ul>
    }
  </section>
}

view Bending() {
  if bench.held_piece?.shoot.wire is some(wire) {
    <p class="summary">
      "This branch is already wired, until {date_of(wire.since + seasons_a_year).lower_ascii()}."
    </p>
  } else {
    <input
      type="range"
      aria-label="Bend"
      min={-bench.bend_limit}
      max={bench.bend_limit}
      step={bend_step}
      value={bench.bend}
      on.input={bench.set_bend(value)}
    />
    <p class="summary">
      if bench.bend == 0 {
        "Wood this thick bends up to {bench.bend_limit}° either way."
      } else if why_no_difference() is some(reason) {
        {reason}
      } else {
        "This wire turns it {bend_in_words(bench.bend)}, and "
        <Wakening/>
      }
    </p>
    <p class="muted">"A wire comes off after a year. It marks any wood that swelled under it."</p>
  }
}

view Wakening() {
  "by {date_of(preview.baseline.tree.season).lower_ascii()}, it wakes "
  if preview.woken.is_empty() {
    "no extra buds."
  } else {
    <strong>{preview.woken.size.with_noun("bud", "buds")}</strong>
    " that would have slept."
  }
}

view BudAtCut(stump: Stump) {
  <dl>
    <Gauge
      class="light-gauge"
      label="Light at the cut"
      before={stump.before.light}
      after={stump.after.light}
    />
    <Gauge label="Hold of the tips" before={stump.before.hold} after={stump.after.hold}/>
  </dl>
  <p class="fate muted">
    "A bud needs {waking_margin} more light than hold. "
    if stump.waking is some(waking) {
      "The one at the cut wakes in {date_of(waking.season).lower_ascii()}, "
      "with light {waking.reading.light} and hold {waking.reading.hold}."
    } else {
      "The one at the cut sleeps through all three years."
    }
  </p>
}

// Both gauges have one scale, so that their lengths can be compared.
view Gauge(label: Str, before: Int, after: Int, ...div) {
  <div ...>
    <dt>{label}</dt>
    <dd class="bars" aria-hidden="true">
      <span style.width="{min(before / 2, 100)}%"></span>
      <span style.width="{min(after / 2, 100)}%"></span>
    </dd>
    <dd class="change">"{before} → {after}"</dd>
  </div>
}
