// When the parade on show steps off. All tabs share this, and it's saved apart from the parades.
import storage
import ../rules/parade { usual_step_off }
import ../rules/units { Time, minute }

pub const latest = 60 * minute
pub const spacing = 5 * minute

pub type StepOff = Time where it <= latest and it % spacing == 0

live saved = storage.slot<StepOff>("step_off", usual_step_off)

pub live time = @saved.value

pub fn set(chosen: StepOff) { @saved.set(chosen) }
