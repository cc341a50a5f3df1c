// The day that's on show, which a worker works out from the plan.
import worker { Kept }
import ../rules/comparison { Comparison }
import ../rules/evening { Evening }
import ../rules/household { Household }
import ./clock
import ./pin
import ./plan
import ./planner { Forecast, Planner, Report }
import ./selection

// This lags a moment behind the plan. The map draws the forecast's own parade, so that the bands
// and the walkers always belong to the same day.
pub var forecast: Forecast? = none

// This counts the forecasts, so that the map can tell when there's a new one.
pub var edition = 0

// The story of the chosen house. It's always from the same day as the forecast.
pub var household: Household? = none

pub var report = Report.before_the_day(plan.island)
pub var has_failed = false

var last_pinned: Evening? = none

// While this is true, the forecast, the household and the report are of an earlier plan, if any.
pub live is_being_worked_out = @forecast?.march != plan.march

// Each of these is none while its plan is being worked out.
pub live evening = if @is_being_worked_out { none } else { @forecast?.evening }
pub live pinned_evening = if @last_pinned?.march == pin.march { @last_pinned } else { none }

pub live comparison: Comparison? = match (@evening, @pinned_evening) {
  (some(shown), some(pinned)) => Comparison(shown, pinned)
  else => none
}

// The worker answers one question at a time, so their order matters.
task consult_planner {
  var kept = await worker.keep(() => Planner()) else {
    @has_failed = true
    return
  }

  loop {
    // This needs the forecast that a new plan is about to replace.
    reuse_forecast_for_the_pin()

    // A story and a report are read from the day that the worker planned last, so that comes first.
    is_new_day = @is_being_worked_out
    if is_new_day { await plan_the_day(edit kept) } else { await visit_the_chosen_house(edit kept) }
    if is_new_day or @report.time != clock.now { await report_on_the_day(edit kept) }

    // This takes as long as planning a day, so what's on show doesn't wait for it.
    await work_out_the_pin(edit kept)
    await sleep(100ms)
  }
}

// A plan that's pinned in this tab has usually been worked out already.
fn reuse_forecast_for_the_pin() {
  if @pinned_evening is none and pin.is_set and @forecast?.march == pin.march {
    @last_pinned = @forecast?.evening
  }
}

// The household comes in the same answer, so that a card never tells of another day than the map.
fn plan_the_day(edit kept: Kept<Planner>) {
  (march, home) = (plan.march, selection.home)
  (@forecast, @household) = await kept.run((edit it) => (it.plan(march), it.visit(home)))
  @edition += 1
}

fn visit_the_chosen_house(edit kept: Kept<Planner>) {
  home = selection.home
  if @household?.home != home { @household = await kept.run(it => it.visit(home)) }
}

fn report_on_the_day(edit kept: Kept<Planner>) {
  now = clock.now
  @report = await kept.run(it => it.report(now))
}

fn work_out_the_pin(edit kept: Kept<Planner>) {
  if @pinned_evening is none and pin.march is some(pinned) {
    @last_pinned = await kept.run(it => it.evening_with(pinned))
  }
}
