// Names what a walker did about the parade. This describes a trip, and plays no part in finding it.
import ./barriers { Barriers }
import ./parade { Parade, Stop }
import ./streets { Junction, Streets }
import ./trip { Crossing, Trip }
import ./units { Meters, Time }

pub type Choice = unhindered | wait | race_ahead | go_behind | use_gap | keep_aside

// Whether the walker really did what this name says.
pub spec fn Choice.suits(
  self,
  taken: Trip,
  lost: Time,
  network: Streets,
  march: Parade,
  closed: Barriers,
) -> Bool {
  detour = lost - taken.waited()
  (self == :unhindered) == (lost == 0)
    and (self == :wait) == (lost > 0 and taken.waited() >= detour)
    and @suits_way(taken.crossings, network, march, closed)
}

// A walker gets past the parade either at a junction of its route, or around one of its ends.
spec fn Choice.suits_way(
  self,
  way: [Crossing],
  network: Streets,
  march: Parade,
  closed: Barriers,
) -> Bool {
  is_off_route = every crossing in way { closed.closures[crossing.junction].is_empty() }
  match self {
    :unhindered | :wait => true
    :race_ahead => (any at in way {
      is_before_a_band(at, closed) and not is_after_a_band(at, closed)
    }) or (is_off_route and goes_next_to(way, march.stops.last(), network))
    :go_behind => (any at in way {
      is_after_a_band(at, closed) and not is_before_a_band(at, closed)
    }) or (is_off_route and goes_next_to(way, march.stops.first(), network))
    :use_gap => any at in way { is_after_a_band(at, closed) and is_before_a_band(at, closed) }
    :keep_aside => is_off_route
      and not goes_next_to(way, march.stops.first(), network)
      and not goes_next_to(way, march.stops.last(), network)
  }
}

spec fn is_before_a_band(crossing: Crossing, closed: Barriers) -> Bool {
  any closure in closed.closures[crossing.junction] { crossing.entered < closure.from }
}

spec fn is_after_a_band(crossing: Crossing, closed: Barriers) -> Bool {
  any closure in closed.closures[crossing.junction] { closure.until <= crossing.entered }
}

// Whether the way has a junction that's one street from this end of the route.
spec fn goes_next_to(way: [Crossing], end: Stop?, network: Streets) -> Bool {
  stop = end else return false
  stop.junction < network.links.size and any crossing in way {
    any link in network.links[stop.junction] { link.to == crossing.junction }
  }
}

// A trip that has both a wait and a detour is named for whichever cost more.
pub fn name_for(
  taken: Trip,
  lost: Time,
  network: Streets,
  march: Parade,
  closed: Barriers,
) -> Choice {
  proved require every at in taken.crossings {
    at.junction < closed.closures.size and closed.is_open(at.junction, at.entered)
  }

  claim result.suits(taken, lost, network, march, closed)

  if lost == 0 { return :unhindered }
  if 2 * taken.waited() >= lost { return :wait }

  passings = taken.crossings.filter_map(crossing => passing(crossing, closed))
  passings.min_by(it => it.margin)?.choice else name_off_route(taken, network, march)
}

// A crossing of the route, and by how long it missed the parade.
data Passing { choice: Choice, margin: Int }

fn passing(crossing: Crossing, closed: Barriers) -> Passing? {
  (closures, entered) = (closed.closures[crossing.junction], crossing.entered)
  reopened = closures.filter(it => it.until <= entered).map(it => it.until).max()
  closes = closures.filter(it => entered < it.from).map(it => it.from).min()
  match (reopened, closes) {
    (none, none) => none
    (none, some(time)) => Passing { choice: :race_ahead, margin: time - entered }
    (some(time), none) => Passing { choice: :go_behind, margin: entered - time }
    (some(_), some(_)) => Passing { choice: :use_gap, margin: 0 }
  }
}

// A detour that never touches the route has only gone around an end if it passes next to one.
fn name_off_route(taken: Trip, network: Streets, march: Parade) -> Choice {
  (start, finish) = (march.stops[0].junction, march.stops[march.stops.size - 1].junction)
  match (berth(taken, network, start), berth(taken, network, finish)) {
    (none, none) => :keep_aside
    (some(_), none) => :go_behind
    (none, some(_)) => :race_ahead
    (some(behind), some(ahead)) => if ahead < behind { :race_ahead } else { :go_behind }
  }
}

// The shortest street from this junction to one of the trip's, if there is one.
fn berth(taken: Trip, network: Streets, junction: Junction) -> Meters? {
  taken.crossings.filter_map(crossing => network.link(junction, crossing.junction)?.meters).min()
}
