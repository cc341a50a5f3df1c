// The confetti on the ground. Nobody ever sweeps it up.
import ./parade { Parade, march_pace }
import ./streets { Junction, crossing_meters }
import ./units { Time, out_of_reach }

// For each street that has been marched down, this has how many meters of it are strewn, counting
// from the middle of the first junction.
pub type Litter { pub readonly reaches: Map<(Junction, Junction), Int> = Map() }
  claim every _, meters in @reaches { 0 < meters <= out_of_reach }

pub fn Litter.new() -> Litter { Litter {} }

pub fn Litter.reach(self, street: (Junction, Junction)) -> Int { @reaches.get(street) else 0 }

// Whether the front of the parade has been this far along a street.
spec fn has_marched(march: Parade, street: (Junction, Junction), meters: Int, now: Time) -> Bool {
  any k in 1..march.stops.size {
    (from, to) = (march.stops[k - 1], march.stops[k])
    street == (from.junction, to.junction)
      and meters <= to.begins - from.begins
      and now >= march.time_at(from.begins + crossing_meters / 2 + meters)
  }
}

// Strews the route as far as the front of the parade has got.
pub fn Litter.strew(edit self, march: Parade, now: Time) {
  claim every street: (Junction, Junction) { @reach(street) >= (old self).reach(street) }

  // Once the front is past the middle of a junction, the whole street before it is strewn.
  claim every k in 1..march.stops.size {
    (from, to) = (march.stops[k - 1], march.stops[k])
    if now >= march.time_at(to.begins + crossing_meters / 2) {
      @reach((from.junction, to.junction)) >= to.begins - from.begins
    }
  }

  // None falls off the route, or ahead of the front.
  claim every street: (Junction, Junction) {
    @reach(street) == (old self).reach(street) or has_marched(march, street, @reach(street), now)
  }

  marched = (now - march.steps_off) / march_pace - crossing_meters / 2
  for k in 1..march.stops.size {
    (from, to) = (march.stops[k - 1], march.stops[k])
    street = (from.junction, to.junction)
    reach = min(marched, to.begins) - from.begins
    if reach > @reach(street) { @reaches[street] = reach }
  }
}
