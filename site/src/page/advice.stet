// What each gap would be worth. A second worker plans the whole day again for every one.
import worker
import ../rules/gaps { best_of }
import ../rules/parade { Parade }
import ./plan
import ./planner { Planner }

// `changes[k]` is how much more time would be lost if the gap behind band k were opened or closed.
// The list fills up from the front.
data Advice { march: Parade, changes: List<Int> }

var latest: Advice? = none

// Advice on an earlier plan is never shown.
pub live changes: List<Int> = if @latest is some(advice) and advice.march == plan.march {
  advice.changes
} else {
  []
}

// The band behind which one more gap would save most, once they've all been tried.
pub live best_gap = best_of(@changes, plan.lineup.gaps)

task weigh_gaps {
  restart on plan.march

  // This lets the day itself be planned first, and lets a slider come to rest.
  await sleep(1s)
  var kept = await worker.keep(() => Planner()) else return
  march = plan.march
  lost = await kept.run(it => it.lost_to(march))
  var found = List<Int>()
  for band in 0..march.lineup.gaps.size {
    other = march.with_lineup(march.lineup.with_gap_toggled(band))
    found.push(await kept.run(it => it.lost_to(other)) - lost)
    @latest = Advice { march, changes: found }
  }
}
