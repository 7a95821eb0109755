// The date, which lies along the front of the bench, and the button that moves it on.
import icons { Icon }
import ../bench
import ../decisions
import ../rules/calendar { date_of, season_of }

pub view Almanac() {
  live tree = bench.garden.tree
  live scars = @tree.shoots.values().sum(shoot => shoot.scars.size)

  <div class="almanac">
    <div>
      <p class="date" role="status">{date_of(@tree.season)}</p>
      <p class="facts muted">
        "{@tree.species.label} · {@scars.with_noun("scar", "scars")}"
        <span class="pace">"A season passes for every six hours away"</span>
      </p>
    </div>
    <WaitButton/>
  </div>
}

// The claims in app.stet let this change the tree, so it holds nothing but its button.
pub view WaitButton() {
  live next = season_of(bench.garden.tree.season + 1)

  <button on.click={decisions.wait_a_season()}>
    <Icon name={icons.hourglass}/>"Wait for {@next.name}"
  </button>
}
