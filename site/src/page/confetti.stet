// The confetti on the ground. It outlasts each day, until the page is reloaded.
import ../rules/litter { Litter }
import ../rules/parade { Parade }
import ../rules/units { Time }

pub var litter = Litter()

pub fn strew(march: Parade, now: Time) { @litter.strew(march, now) }
