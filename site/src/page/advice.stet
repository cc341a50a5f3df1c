// What each gap would be worth. A second worker plans the whole day again for every one.
import worker
import ../rules/gaps { best_of }
import ../rules/parade { Parade }
import ./plan
import ./planner { Planner }

// `changes[k]` is how much more time would be lost if the gap behind band k were opened or closed.
// The list fills up from the front.
data Advice { march: Parade, changes: List<Int> }

var latest: Advice? = none

// Advice on an earlier plan is never shown.
pub live changes: List<Int> = if @latest is some(advice) and advice.march == plan.march {
  advice.changes
} else {
  []
}

// The band behind which one more gap would save most, once they've all been tried.
pub live best_gap = best_of(@changes, plan.lineup.gaps)

pub var has_failed = false

var is_settled = false

// This lets the day itself be planned first, and lets a slider come to rest.
task settle {
  restart on plan.march

  @is_settled = false
  await sleep(1s)
  @is_settled = true
}

// One worker serves every plan, since starting another would need the network.
task weigh_gaps {
  var kept = await worker.keep(() => Planner()) else {
    @has_failed = true
    return
  }

  loop {
    await sleep(100ms)
    march = plan.march
    if not @is_settled or @changes.size == march.lineup.gaps.size { continue }

    lost = await kept.run(it => it.lost_to(march))
    var found = List<Int>()
    for band in 0..march.lineup.gaps.size {
      if plan.march != march { break }
      other = march.with_lineup(march.lineup.with_gap_toggled(band))
      found.push(await kept.run(it => it.lost_to(other)) - lost)
      @latest = Advice { march, changes: found }
    }
  }
}
