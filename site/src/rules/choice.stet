// Names what a walker did about the parade. This describes a trip, and plays no part in finding it.
import ./barriers { Barriers }
import ./parade { Parade, Stop }
import ./streets { Junction, Streets }
import ./trip { Crossing, Journey, Trip }
import ./units { Meters, Time }

pub type Choice = unhindered | wait | race_ahead | go_behind | use_gap | keep_aside

// Where a walker was going, and what was in their way.
pub data Setting {
  journey: Journey,
  network: read Streets,
  march: read Parade,
  closed: read Barriers,
}

// A trip that has both a wait and a detour is named for whichever cost more.
pub fn name_for(taken: Trip, lost: Time, setting: Setting) -> Choice {
  proved require every at in taken.crossings {
    at.junction < setting.closed.closures.size and setting.closed.is_open(at.junction, at.entered)
  }

  claim result.suits(taken, lost, setting)

  if lost == 0 { return :unhindered }
  if 2 * taken.waited() >= lost { return :wait }

  way = taken.crossings
  if way.any(crossing => setting.is_in_a_gap(crossing)) { return :use_gap }
  if not setting.crosses_route(way) and setting.name_for_an_end(way) is some(name) { return name }
  setting.closest_shave(way)?.choice else :keep_aside
}

fn Setting.is_in_a_gap(self, crossing: Crossing) -> Bool {
  closures = @closed.closures[crossing.junction]
  closures.any(it => it.until <= crossing.entered)
    and closures.any(it => crossing.entered < it.from)
}

fn Setting.crosses_route(self, way: [Crossing]) -> Bool {
  any k in 0..way.size { @is_on_route(way[k].junction) and not @turns_outside(way, k) }
}

// The parade closes every junction of its route, and no other.
fn Setting.is_on_route(self, junction: Junction) -> Bool {
  not @closed.closures[junction].is_empty()
}

// Whether the way's junction number k is a corner of the route, and the walker comes and goes by
// streets that aren't the route's. On a grid, those are the two on the corner's outside.
fn Setting.turns_outside(self, way: [Crossing], k: Size) -> Bool {
  here = way[k].junction
  from = if k == 0 { @journey.from.end_opposite(here) } else { way[k - 1].junction }
  to = if k == way.size - 1 { @journey.to.end_opposite(here) } else { way[k + 1].junction }
  @march.turns_at(here, @network)
    and not @march.uses_street(from, here)
    and not @march.uses_street(here, to)
}

// A detour that never crosses the route has only gone around an end if it passes next to one.
fn Setting.name_for_an_end(self, way: [Crossing]) -> Choice? {
  (start, finish) = (@march.stops[0].junction, @march.stops[@march.stops.size - 1].junction)
  match (@meters_from_end(way, start), @meters_from_end(way, finish)) {
    (none, none) => none
    (some(_), none) => :go_behind
    (none, some(_)) => :race_ahead
    (some(behind), some(ahead)) => if ahead < behind { :race_ahead } else { :go_behind }
  }
}

// The shortest street from an end of the route to the way, or none if it doesn't pass next to it.
fn Setting.meters_from_end(self, way: [Crossing], end: Junction) -> Meters? {
  way.filter_map(crossing => @network.link(end, crossing.junction)?.meters).min()
}

// A walk through a junction of the route, ahead of the whole parade or behind it.
data Shave { choice: Choice, time_to_spare: Int }

// This is for a way that uses no gap, and is none if it keeps off the route.
fn Setting.closest_shave(self, way: [Crossing]) -> Shave? {
  way.filter_map(crossing => @shave_at(crossing)).min_by(shave => shave.time_to_spare)
}

fn Setting.shave_at(self, crossing: Crossing) -> Shave? {
  claim (result is none) == is_off_route(crossing, @closed)
  claim if result is some(shave) and @closed.is_open(crossing.junction, crossing.entered) {
    (shave.choice == :race_ahead and is_before_a_band(crossing, @closed))
      or (shave.choice == :go_behind and is_after_a_band(crossing, @closed))
  }

  if not @is_on_route(crossing.junction) { return none }
  (closures, entered) = (@closed.closures[crossing.junction], crossing.entered)
  closes = try closures.map(it => it.from).min()
  if entered < closes {
    return Shave { choice: :race_ahead, time_to_spare: closes - entered }
  }

  reopened = try closures.map(it => it.until).max()
  Shave { choice: :go_behind, time_to_spare: entered - reopened }
}

// ## What each name means
//
// These share only `turns_outside` with the code above, and choice.tests has a model of that.

// Whether the walker really did what this name says.
pub spec fn Choice.suits(self, taken: Trip, lost: Time, setting: Setting) -> Bool {
  detour = lost - taken.waited()
  (self == :unhindered) == (lost == 0)
    and (self == :wait) == (lost > 0 and taken.waited() >= detour)
    and @suits_way(taken.crossings, setting)
}

// A gap comes first, then going around an end, and then getting past at a junction of the route.
spec fn Choice.suits_way(self, way: [Crossing], setting: Setting) -> Bool {
  closed = setting.closed
  uses_a_gap = any at in way { is_after_a_band(at, closed) and is_before_a_band(at, closed) }
  keeps_off = every at in way { is_off_route(at, closed) }
  keeps_outside = every k in 0..way.size {
    is_off_route(way[k], closed) or setting.turns_outside(way, k)
  }

  rounds_start = keeps_outside and goes_next_to(way, setting.march.stops.first(), setting.network)
  rounds_finish = keeps_outside and goes_next_to(way, setting.march.stops.last(), setting.network)
  match self {
    :unhindered | :wait => true
    :use_gap => uses_a_gap
    :race_ahead => not uses_a_gap
      and (rounds_finish or (not rounds_start and any at in way { is_before_a_band(at, closed) }))
    :go_behind => not uses_a_gap
      and (rounds_start or (not rounds_finish and any at in way { is_after_a_band(at, closed) }))
    :keep_aside => keeps_off and not rounds_start and not rounds_finish
  }
}

// A junction is off the route if no band ever closes it.
spec fn is_off_route(crossing: Crossing, closed: Barriers) -> Bool {
  closed.closures[crossing.junction].is_empty()
}

spec fn is_before_a_band(crossing: Crossing, closed: Barriers) -> Bool {
  any closure in closed.closures[crossing.junction] { crossing.entered < closure.from }
}

spec fn is_after_a_band(crossing: Crossing, closed: Barriers) -> Bool {
  any closure in closed.closures[crossing.junction] { closure.until <= crossing.entered }
}

// Whether the way has a junction that's one street from this end of the route.
spec fn goes_next_to(way: [Crossing], end: Stop?, network: Streets) -> Bool {
  stop = end else return false
  stop.junction < network.links.size and any crossing in way {
    any link in network.links[stop.junction] { link.to == crossing.junction }
  }
}
