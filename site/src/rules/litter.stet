// The confetti on the ground. Nobody ever sweeps it up.
import ./parade { Parade, march_pace, steps_off }
import ./streets { Junction, crossing_meters }
import ./units { Time }

// For each street that has been marched down, this has how many meters of it are strewn, counting
// from the middle of the first junction.
pub type Litter { pub readonly reaches: Map<(Junction, Junction), Int> = Map() }

pub fn Litter.new() -> Litter { Litter {} }

pub fn Litter.reach(self, street: (Junction, Junction)) -> Int { @reaches.get(street) else 0 }

// Strews the route as far as the front of the parade has got.
pub fn Litter.strew(edit self, march: Parade, now: Time) {
  claim every street: (Junction, Junction) { @reach(street) >= (old self).reach(street) }

  marched = (now - steps_off) / march_pace - crossing_meters / 2
  for k in 1..march.stops.size {
    (from, to) = (march.stops[k - 1], march.stops[k])
    street = (from.junction, to.junction)
    reach = min(marched, to.begins) - from.begins
    if reach > @reach(street) { @reaches[street] = reach }
  }
}
