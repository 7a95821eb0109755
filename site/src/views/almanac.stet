// The date, which lies along the front of the bench, and the button that moves it on.
import icons { Icon }
import ../bench
import ../rules/calendar { date_of, season_of }

pub view Almanac() {
  live tree = bench.garden.tree
  live scars = @tree.shoots.values().sum(shoot => shoot.scars.size)
  live next = season_of(@tree.season + 1)

  <div class="almanac">
    <div>
      <p class="date" role="status">{date_of(@tree.season)}</p>
      <p class="facts muted">
        "{@tree.species.label} · {@scars.with_noun("scar", "scars")}"
        <span class="pace">"A season passes every six hours"</span>
      </p>
    </div>
    <button on.click={bench.wait_a_season()}>
      <Icon name={icons.hourglass}/>"Wait for {@next.name}"
    </button>
  </div>
}
