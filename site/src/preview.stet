// The futures that are on show. They're all worked out from the bench, and never stored.
import ./bench
import ./paint/figure { Figure }
import ./paint/ghost { Ghosts }
import ./rules/future { horizon }
import ./rules/outlook { Outlook, Stump }
import ./rules/plan { Plan }

pub var seasons_ahead: Size = horizon

pub fn look_ahead(seasons: Size) { @seasons_ahead = min(seasons, horizon) }

pub live untouched_forecast = bench.garden.preview(Plan {})
pub live planned_forecast = bench.proposal.map(plan => bench.garden.preview(plan))

pub live untouched = Outlook(@untouched_forecast, @seasons_ahead)
pub live planned = @planned_forecast.map(forecast => Outlook(forecast, @seasons_ahead))

pub live untouched_figure = Figure(@untouched.tree, bench.garden.care.sun)
pub live planned_figure = @planned.map(outlook => Figure(outlook.tree, bench.garden.care.sun))

// The two futures are pictured at one scale.
pub live shared_bounds =
  @untouched_figure.bounds.joined(@planned_figure?.bounds else bench.today.bounds)

pub live stump = match (bench.tool, bench.branch, @planned_forecast) {
  (:shears, some(branch), some(forecast)) =>
    some(Stump(bench.garden.tree, branch, forecast, bench.garden.care.sun))
  else => none
}

// The buds that wake only if the plan is carried out.
pub live woken = @planned.map(outlook => outlook.woken_only_here(@untouched)) else []

pub live ghosts = @planned_figure.map(it => Ghosts(bench.today, it, @untouched_figure, @woken))

// Every picture is of the tree that its forecast has for the season on the slider.
tested claim @untouched_figure.is_of(@untouched_forecast[@seasons_ahead])

tested claim match (@planned_figure, @planned_forecast) {
  (some(figure), some(forecast)) => figure.is_of(forecast[@seasons_ahead])
  (figure, forecast) => figure is none and forecast is none
}
