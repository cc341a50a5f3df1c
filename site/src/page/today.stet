// The day that's on show, which a worker works out from the plan.
import worker
import ../rules/household { Household }
import ../rules/litter { Litter }
import ./clock
import ./plan
import ./planner { Forecast, Planner, Report }

// This lags a moment behind the plan. The map draws the forecast's own parade, so that the bands
// and the walkers always belong to the same day.
pub var forecast: Forecast? = none

// This counts the forecasts, so that the map can tell when there's a new one.
pub var edition = 0

pub var report = Report.before_the_day(plan.island)
pub var has_failed = false

// This outlasts the day.
pub var litter = Litter()

var chosen_home: Size? = none
pub var chosen: Household? = none

pub fn choose_home(home: Size?) { @chosen_home = home }

task keep_time {
  var last_frame = await Window.next_frame()
  loop {
    frame = await Window.next_frame()
    pass_time(frame - last_frame)
    last_frame = frame
  }
}

fn pass_time(real_milliseconds: F64) {
  shown = @forecast else return
  clock.advance(real_milliseconds, shown.ends)
  @litter.strew(shown.march, clock.now)
}

task consult_planner {
  var kept = await worker.keep(() => Planner()) else {
    @has_failed = true
    return
  }

  loop {
    march = plan.march
    is_stale = @forecast?.march != march
    if is_stale {
      @forecast = await kept.run((edit it) => it.plan(march))
      @edition += 1
    }

    home = @chosen_home
    if is_stale or @chosen?.home != home { @chosen = await kept.run(it => it.visit(home)) }

    now = clock.now
    if is_stale or @report.time != now { @report = await kept.run(it => it.report(now)) }
    await sleep(100ms)
  }
}
