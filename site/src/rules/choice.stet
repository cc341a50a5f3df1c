// Names what a walker did about the parade. This describes a trip, and plays no part in finding it.
import ./barriers { Barriers }
import ./parade { Parade, Stop }
import ./streets { Junction, Streets }
import ./trip { Crossing, Journey, Trip }
import ./units { Meters, Time }

pub type Choice = unhindered | wait | race_ahead | go_behind | use_gap | keep_aside

// Whether the walker really did what this name says.
pub spec fn Choice.suits(
  self,
  journey: Journey,
  taken: Trip,
  lost: Time,
  network: Streets,
  march: Parade,
  closed: Barriers,
) -> Bool {
  detour = lost - taken.waited()
  (self == :unhindered) == (lost == 0)
    and (self == :wait) == (lost > 0 and taken.waited() >= detour)
    and @suits_way(taken.crossings, journey, network, march, closed)
}

// A gap comes first, then going around an end, and then getting past at a junction of the route.
spec fn Choice.suits_way(
  self,
  way: [Crossing],
  journey: Journey,
  network: Streets,
  march: Parade,
  closed: Barriers,
) -> Bool {
  uses_a_gap = any at in way { is_after_a_band(at, closed) and is_before_a_band(at, closed) }
  is_off_route = every crossing in way { closed.closures[crossing.junction].is_empty() }
  keeps_outside = every k in 0..way.size {
    closed.closures[way[k].junction].is_empty() or turns_outside(way, k, journey, network, march)
  }

  rounds_start = keeps_outside and goes_next_to(way, march.stops.first(), network)
  rounds_finish = keeps_outside and goes_next_to(way, march.stops.last(), network)
  match self {
    :unhindered | :wait => true
    :use_gap => uses_a_gap
    :race_ahead => not uses_a_gap
      and (rounds_finish or (not rounds_start and any at in way { is_before_a_band(at, closed) }))
    :go_behind => not uses_a_gap
      and (rounds_start or (not rounds_finish and any at in way { is_after_a_band(at, closed) }))
    :keep_aside => is_off_route and not rounds_start and not rounds_finish
  }
}

// Whether the way's junction number k is a corner of the route, and the walker comes and goes by
// streets that aren't the route's. On a grid, those are the two on the corner's outside.
fn turns_outside(
  way: [Crossing],
  k: Size,
  journey: Journey,
  network: Streets,
  march: Parade,
) -> Bool {
  here = way[k].junction
  from = if k == 0 { journey.from.end_opposite(here) } else { way[k - 1].junction }
  to = if k == way.size - 1 { journey.to.end_opposite(here) } else { way[k + 1].junction }
  march.turns_at(here, network)
    and not march.uses_street(from, here)
    and not march.uses_street(here, to)
}

spec fn is_before_a_band(crossing: Crossing, closed: Barriers) -> Bool {
  any closure in closed.closures[crossing.junction] { crossing.entered < closure.from }
}

spec fn is_after_a_band(crossing: Crossing, closed: Barriers) -> Bool {
  any closure in closed.closures[crossing.junction] { closure.until <= crossing.entered }
}

// Whether the way has a junction that's one street from this end of the route.
spec fn goes_next_to(way: [Crossing], end: Stop?, network: Streets) -> Bool {
  stop = end else return false
  stop.junction < network.links.size and any crossing in way {
    any link in network.links[stop.junction] { link.to == crossing.junction }
  }
}

// A trip that has both a wait and a detour is named for whichever cost more.
pub fn name_for(
  journey: Journey,
  taken: Trip,
  lost: Time,
  network: Streets,
  march: Parade,
  closed: Barriers,
) -> Choice {
  proved require every at in taken.crossings {
    at.junction < closed.closures.size and closed.is_open(at.junction, at.entered)
  }

  claim result.suits(journey, taken, lost, network, march, closed)

  if lost == 0 { return :unhindered }
  if 2 * taken.waited() >= lost { return :wait }

  passings = taken.crossings.filter_map(crossing => passing(crossing, closed))
  if passings.any(it => it.choice == :use_gap) { return :use_gap }

  way = taken.crossings
  crosses_route = any k in 0..way.size {
    not closed.closures[way[k].junction].is_empty()
      and not turns_outside(way, k, journey, network, march)
  }

  if not crosses_route and name_for_an_end(taken, network, march) is some(name) { return name }
  passings.min_by(it => it.margin)?.choice else :keep_aside
}

// A walk through a junction of the route, and by how long it missed the parade.
data Passing { choice: Choice, margin: Int }

fn passing(crossing: Crossing, closed: Barriers) -> Passing? {
  (closures, entered) = (closed.closures[crossing.junction], crossing.entered)
  reopened = closures.filter(it => it.until <= entered).map(it => it.until).max()
  closes = closures.filter(it => entered < it.from).map(it => it.from).min()
  match (reopened, closes) {
    (none, none) => none
    (none, some(time)) => Passing { choice: :race_ahead, margin: time - entered }
    (some(time), none) => Passing { choice: :go_behind, margin: entered - time }
    (some(_), some(_)) => Passing { choice: :use_gap, margin: 0 }
  }
}

// A detour that never crosses the route has only gone around an end if it passes next to one.
fn name_for_an_end(taken: Trip, network: Streets, march: Parade) -> Choice? {
  (start, finish) = (march.stops[0].junction, march.stops[march.stops.size - 1].junction)
  match (berth(taken, network, start), berth(taken, network, finish)) {
    (none, none) => none
    (some(_), none) => :go_behind
    (none, some(_)) => :race_ahead
    (some(behind), some(ahead)) => if ahead < behind { :race_ahead } else { :go_behind }
  }
}

// The shortest street from this junction to one of the trip's, if there is one.
fn berth(taken: Trip, network: Streets, junction: Junction) -> Meters? {
  taken.crossings.filter_map(crossing => network.link(junction, crossing.junction)?.meters).min()
}
