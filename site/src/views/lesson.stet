// Says what the plan would do, and why.
import ../preview
import ../rules/buds { waking_margin }
import ../rules/calendar { date_of }
import ../rules/outlook { Stump }

pub view Lesson() {
  <section class="lesson" aria-label="What it would do">
    if preview.stump is some(stump) {
      <p class="summary">
        "This cut takes off {stump.shoots_removed.with_noun("shoot", "shoots")}, and "
        <Wakening/>
      </p>
      <BudAtCut stump={stump}/>
    } else {
      <ul>
        <li><b>"Tips hold back buds."</b>" Cut some off, and buds behind them wake."</li>
        <li><b>"Leaves build wood."</b>" A leafy branch thickens all the way to the soil."</li>
        <li><b>"Shade weakens twigs."</b>" They fade to straw, and fall in winter."</li>
      </ul>
    }
  </section>
}

view Wakening() {
  if preview.woken.is_empty() {
    "by then it wakes no extra buds."
  } else {
    "by then it wakes "
    <strong>{preview.woken.size.with_noun("bud", "buds")}</strong>
    " that would have slept."
  }
}

view BudAtCut(stump: Stump) {
  <dl>
    <Gauge
      class="light-gauge"
      label="Light at the cut"
      before={stump.before.light}
      after={stump.after.light}
    />
    <Gauge
      class="hold-gauge"
      label="Hold of the tips"
      before={stump.before.hold}
      after={stump.after.hold}
    />
  </dl>
  <p class="fate muted">
    "A bud needs {waking_margin} more light than hold. "
    if stump.wakes_in is some(season) {
      "The one at the cut wakes in {date_of(season).lower_ascii()}."
    } else {
      "The one at the cut sleeps through all three years."
    }
  </p>
}

// Both gauges have one scale, so that their lengths can be compared.
view Gauge(label: Str, before: Int, after: Int, ...div) {
  <div ...>
    <dt>{label}</dt>
    <dd class="bars" aria-hidden="true">
      <span style.width="{min(before / 2, 100)}%"></span>
      <span style.width="{min(after / 2, 100)}%"></span>
    </dd>
    <dd class="change">"{before} → {after}"</dd>
  </div>
}
