// The futures that are on show. They're all worked out from the bench, and never stored.
import ./bench { Tool }
import ./paint/figure { Figure }
import ./paint/ghost { Ghosts }
import ./rules/future { horizon }
import ./rules/outlook { Outlook, Stump }
import ./rules/plan { Plan }

pub var seasons_ahead: Size = horizon

pub fn look_ahead(seasons: Size) { @seasons_ahead = min(seasons, horizon) }

// When the page jumps back to the tree, the slider may come under the second half of a double
// click. Stet drops that for a button, but a slider has moved by then.
pub action shield_slider() {
  restart if running

  await next_draw()
  await sleep(500ms)
}

// What's being compared, with a title for each of its futures.
pub table Comparison | baseline_title: Str | planned_title: Str {
  cut                | "If you leave it"   | "If you cut it"
  wire               | "If you leave it"   | "If you wire it"
  whole_plan         | "Left alone"        | "With the plan"
  another_cut        | "Plan as marked"    | "Plan with this cut"
  another_wire       | "Plan as marked"    | "Plan with this wire"
}

table comparison_for(has_marks: Bool, is_in_hand: Bool, tool: Tool) -> Comparison {
  false | _     | :shears => :cut
  false | _     | :wire   => :wire
  true  | false | _       => :whole_plan
  true  | true  | :shears => :another_cut
  true  | true  | :wire   => :another_wire
}

pub live comparison = comparison_for(bench.has_marks, bench.in_hand is not none, bench.tool)

pub live left_alone = bench.garden.preview(Plan {})
live as_marked = if bench.has_marks { some(bench.garden.preview(bench.garden.plan)) } else { none }

// What's in hand is compared with the plan as marked, and otherwise that's compared with no work.
live baseline_forecast = if bench.in_hand is none {
  @left_alone
} else {
  @as_marked else @left_alone
}

live planned_forecast = if bench.proposal is some(plan) {
  some(bench.garden.preview(plan))
} else {
  @as_marked
}

pub live baseline = Outlook(@baseline_forecast, @seasons_ahead)
pub live planned = @planned_forecast.map(forecast => Outlook(forecast, @seasons_ahead))

pub live baseline_figure = Figure(@baseline.tree, bench.garden.care.sun)
pub live planned_figure = @planned.map(outlook => Figure(outlook.tree, bench.garden.care.sun))

// The two futures are pictured at one scale.
pub live shared_bounds =
  @baseline_figure.bounds.joined(@planned_figure?.bounds else bench.today.bounds)

// How many shoots the whole plan takes off.
pub live shoots_removed =
  bench.garden.tree.shoots.size - (@as_marked else @left_alone)[0].shoots.size

// A cut does nothing to a branch that the plan already takes off.
pub live stump = match (bench.in_hand, bench.branch, @planned_forecast) {
  (some(:cut), some(branch), some(forecast)) if @baseline_forecast[0].shoots.has(branch) =>
    some(Stump(@baseline_forecast[0], branch, forecast, bench.garden.care.sun))
  else => none
}

// The buds that wake only in the planned future.
pub live woken = @planned.map(outlook => outlook.woken_only_here(@baseline)) else []

pub live ghosts = @planned_figure.map(it => Ghosts(bench.today, it, @baseline_figure, @woken))

// Every picture is of the tree that its forecast has for the season on the slider.
tested claim @baseline_figure.is_of(@baseline_forecast[@seasons_ahead])

tested claim match (@planned_figure, @planned_forecast) {
  (some(figure), some(forecast)) => figure.is_of(forecast[@seasons_ahead])
  (figure, forecast) => figure is none and forecast is none
}
