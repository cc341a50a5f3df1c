// The day that's on show, which a worker works out from the plan.
import worker
import ../rules/comparison { Comparison }
import ../rules/evening { Evening }
import ../rules/household { Household }
import ../rules/litter { Litter }
import ../rules/units { minute }
import ./clock
import ./pin
import ./plan
import ./planner { Forecast, Planner, Report }

// This lags a moment behind the plan. The map draws the forecast's own parade, so that the bands
// and the walkers always belong to the same day.
pub var forecast: Forecast? = none

var last_pinned: Evening? = none

// Each of these is none while its plan is being worked out.
pub live evening = if @forecast?.march == plan.march { @forecast?.evening } else { none }
pub live pinned_evening = if @last_pinned?.march == pin.march { @last_pinned } else { none }

pub live comparison: Comparison? = match (@evening, @pinned_evening) {
  (some(shown), some(pinned)) => Comparison(shown, pinned)
  else => none
}

// This counts the forecasts, so that the map can tell when there's a new one.
pub var edition = 0

pub var report = Report.before_the_day(plan.island)
pub var has_failed = false

// This outlasts the day.
pub var litter = Litter()

pub var chosen_home: Size? = none

// This is always from the same day as the forecast.
pub var chosen: Household? = none

pub fn choose_home(home: Size?) { @chosen_home = home }

pub live is_over = @forecast is some(shown) and clock.now >= shown.ends

// There's little to see once the parade has been gone a while, unless a walker is being followed.
pub live is_hurrying = clock.is_running
  and @forecast is some(shown)
  and clock.now > shown.march.ends() + 5 * minute
  and @chosen is none

var has_been_used = false

// This listens to the window, so it covers every control. A screen reader may click one, or change
// its value, without any press or key.
task notice_first_use {
  await Window.wait_for(["pointerdown", "keydown", "wheel", "click", "input"])
  @has_been_used = true
}

// Each ready-made parade gives way to the next, until someone uses the page.
task tour {
  run while @is_over and not @has_been_used and plan.origin is :ready_made(ready_made)

  await sleep(6s)
  plan.adopt(:ready_made(ready_made.next()))
}

task keep_time {
  var last_frame = await Window.next_frame()
  loop {
    frame = await Window.next_frame()
    pass_time(frame - last_frame)
    last_frame = frame
  }
}

fn pass_time(real_milliseconds: F64) {
  shown = @forecast else return
  clock.advance(real_milliseconds, shown.ends, @is_hurrying)
  @litter.strew(shown.march, clock.now)
}

task consult_planner {
  var kept = await worker.keep(() => Planner()) else {
    @has_failed = true
    return
  }

  loop {
    // A plan that's pinned in this tab has usually been worked out already.
    if @pinned_evening is none and pin.is_set and @forecast?.march == pin.march {
      @last_pinned = @forecast?.evening
    }

    (march, home) = (plan.march, @chosen_home)
    is_stale = @forecast?.march != march
    if is_stale {
      (@forecast, @chosen) = await kept.run((edit it) => (it.plan(march), it.visit(home)))
      @edition += 1
    } else if @chosen?.home != home {
      @chosen = await kept.run(it => it.visit(home))
    }

    now = clock.now
    if is_stale or @report.time != now { @report = await kept.run(it => it.report(now)) }

    if @pinned_evening is none and pin.march is some(pinned) {
      @last_pinned = await kept.run(it => it.evening_with(pinned))
    }

    await sleep(100ms)
  }
}
