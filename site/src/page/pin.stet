// The plan that the one on show is compared with. All tabs share it.
import json { Json }
import storage
import ../rules/design { Design }
import ../rules/parade { Parade, usual_step_off }
import ../rules/streets { Junction }
import ./plan { Origin }
import ./step_off { StepOff }

// The design and the time are copies, so they outlast any change to the plan that they came from.
// Older pins were saved with no time.
data Pin { design: Design, origin: Origin, steps_off: StepOff = usual_step_off }
Pin is Json

live saved = storage.slot<Pin?>("pin", none)

live pinned: Pin? = if @saved.value is some(it) and it.design.fits(plan.island.streets) {
  it
} else {
  none
}

pub live is_set = @pinned is not none
pub live route: List<Junction> = @pinned?.design.route else []

pub live march =
  @pinned.map(it => Parade(plan.island.streets, it.design.route, it.design.lineup(), it.steps_off))

fn on_show() -> Pin {
  Pin { design: plan.current, origin: plan.origin, steps_off: step_off.time }
}

pub fn set() { @saved.set(on_show()) }

// Another tab may have changed the pin a moment ago. The pin may be its plan's only copy, so that's
// saved before it's replaced.
pub fn swap() {
  @saved.read_again()
  taken = @pinned else return
  left = on_show()
  plan.recall(taken.design, taken.origin)
  step_off.set(taken.steps_off)
  @saved.set(left)
}

pub fn clear() { @saved.set(none) }
