// The day that's on show, which a worker works out from the plan.
import worker
import ../rules/comparison { Comparison }
import ../rules/evening { Evening }
import ../rules/household { Household }
import ./clock
import ./pin
import ./plan
import ./planner { Forecast, Planner, Report }
import ./selection

// This lags a moment behind the plan. The map draws the forecast's own parade, so that the bands
// and the walkers always belong to the same day.
pub var forecast: Forecast? = none

var last_pinned: Evening? = none

// Each of these is none while its plan is being worked out.
pub live evening = if @forecast?.march == plan.march { @forecast?.evening } else { none }
pub live pinned_evening = if @last_pinned?.march == pin.march { @last_pinned } else { none }

pub live comparison: Comparison? = match (@evening, @pinned_evening) {
  (some(shown), some(pinned)) => Comparison(shown, pinned)
  else => none
}

// This counts the forecasts, so that the map can tell when there's a new one.
pub var edition = 0

pub var report = Report.before_the_day(plan.island)
pub var has_failed = false

// The story of the chosen house. It's always from the same day as the forecast.
pub var household: Household? = none

task consult_planner {
  var kept = await worker.keep(() => Planner()) else {
    @has_failed = true
    return
  }

  loop {
    // A plan that's pinned in this tab has usually been worked out already.
    if @pinned_evening is none and pin.is_set and @forecast?.march == pin.march {
      @last_pinned = @forecast?.evening
    }

    (march, home) = (plan.march, selection.home)
    is_stale = @forecast?.march != march
    if is_stale {
      (@forecast, @household) = await kept.run((edit it) => (it.plan(march), it.visit(home)))
      @edition += 1
    } else if @household?.home != home {
      @household = await kept.run(it => it.visit(home))
    }

    now = clock.now
    if is_stale or @report.time != now { @report = await kept.run(it => it.report(now)) }

    if @pinned_evening is none and pin.march is some(pinned) {
      @last_pinned = await kept.run(it => it.evening_with(pinned))
    }

    await sleep(100ms)
  }
}
