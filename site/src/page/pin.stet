// The plan that the one on show is compared with. All tabs share it.
import json { Json }
import storage
import ../rules/design { Design }
import ../rules/parade { Parade, usual_step_off }
import ../rules/streets { Junction }
import ./plan { Origin }

// The design is a copy, so it outlasts any change to the parade that it came from.
data Pin { design: Design, origin: Origin }
Pin is Json

live saved = storage.slot<Pin?>("pin", none)

live pinned: Pin? = if @saved.value is some(it) and it.design.fits(plan.island.streets) {
  it
} else {
  none
}

pub live is_set = @pinned is not none
pub live route: List<Junction> = @pinned?.design.route else []

pub live march = @pinned.map(
  it => Parade(plan.island.streets, it.design.route, it.design.lineup(), usual_step_off)
)

fn on_show() -> Pin { Pin { design: plan.current, origin: plan.origin } }

pub fn set() { @saved.set(on_show()) }

// Another tab may have changed the pin a moment ago. The pin may be its plan's only copy, so that's
// saved before it's replaced.
pub fn swap() {
  @saved.read_again()
  taken = @pinned else return
  left = on_show()
  plan.recall(taken.design, taken.origin)
  @saved.set(left)
}

pub fn clear() { @saved.set(none) }
