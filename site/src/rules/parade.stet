// The parade: a line of bands that marches along a route at a steady pace.
import ./barriers { Barriers, Closure, are_lifted }
import ./streets { Junction, Streets, crossing_meters }
import ./units { Meters, Time, minute, slowest_pace }

pub const usual_step_off = 15 * minute

// The milliseconds that it takes over a meter. Anyone on foot can overtake it.
pub const march_pace = 1400

pub const band_meters = 60
pub const gap_meters = 80
pub const most_bands = 18

// The barriers come down this long before a band arrives, so that the slowest walker can get clear.
const clearing_time = crossing_meters * slowest_pace

pub type BandCount = Int where 1 <= it <= most_bands

// `gaps[k]` says whether there's a gap between band k and the one behind it.
pub data Lineup { gaps: List<Bool> } where gaps.size < most_bands

pub fn Lineup.new(band_count: BandCount) -> Lineup {
  Lineup { gaps: List.filled(band_count - 1, false) }
}

pub fn Lineup.band_count(self) -> BandCount { @gaps.size + 1 }

// Bands join and leave at the back, so the gaps further forward stay where they are.
pub fn Lineup.with_band_count(self, band_count: BandCount) -> Lineup {
  Lineup { gaps: List.filled_by(band_count - 1, band => @gaps.get(band) == true) }
}

pub fn Lineup.with_gap_toggled(self, behind_band: Size) -> Lineup {
  claim result.gaps.size == @gaps.size
  claim every band in 0..@gaps.size { (result.gaps[band] != @gaps[band]) == (band == behind_band) }

  var gaps = @gaps
  gaps[behind_band] = not gaps[behind_band]
  Lineup { gaps }
}

// How far the front of a band is behind the front of the parade.
pub fn Lineup.offset(self, band: Size) -> Int {
  claim result == @gaps[..band].sum(is_gap => band_meters + if is_gap { gap_meters } else { 0 })

  band * band_meters + @gaps[..band].count(is_gap => is_gap) * gap_meters
}

pub fn Lineup.meters(self) -> Int { @offset(@gaps.size) + band_meters }

// A junction of the route. It covers the `crossing_meters` of the route that begin at `begins`.
pub data Stop { junction: Junction, begins: Meters }

// Whether this stop is one crossing and one street beyond the previous one.
spec fn Stop.follows(self, previous: Stop, network: Streets) -> Bool {
  previous.junction < network.links.size and any link in network.links[previous.junction] {
    link.to == @junction and @begins == previous.begins + crossing_meters + link.meters
  }
}

// Other modules can't write the stops, so every parade's come from `Parade.new`.
pub type Parade {
  pub readonly stops: List<Stop>,
  pub readonly lineup: Lineup,
  pub readonly steps_off: Time,
}

pub fn Parade.new(network: Streets, route: [Junction], lineup: Lineup, steps_off: Time) -> Parade {
  require network.has_route(route)
  claim never panics except [route_is_too_long]
  claim result.lineup == lineup and result.stops.map(stop => stop.junction) == route
  claim result.steps_off == steps_off
  claim if result.stops.first() is some(start) { start.begins == 0 }
  claim every k in 1..result.stops.size { result.stops[k].follows(result.stops[k - 1], network) }

  // The stops don't depend on the lineup or the time.
  claim result.stops == stops_along(network, route)

  Parade { stops: stops_along(network, route), lineup, steps_off }
}

fn stops_along(network: Streets, route: [Junction]) -> List<Stop> {
  proved require network.has_route(route)
  claim never panics except [route_is_too_long]
  claim result.map(stop => stop.junction) == route
  claim if result.first() is some(start) { start.begins == 0 }
  claim every k in 1..result.size { result[k].follows(result[k - 1], network) }

  var stops = List<Stop>(), begins: Meters = 0
  for junction in route {
    if stops.last() is some(previous) {
      link = network.link(previous.junction, junction) else panic("the route leaves the streets")
      begins = Meters.of(begins + crossing_meters + link.meters) else route_is_too_long()
    }

    stops.push(Stop { junction, begins })
  }

  stops
}

fn route_is_too_long() -> never { panic("the route's end is out of reach") }

pub fn Parade.with_lineup(self, lineup: Lineup) -> Parade { Parade { ..self, lineup } }

// When the front of the parade has marched this far.
pub fn Parade.time_at(self, meters: Int) -> Int { @steps_off + meters * march_pace }

pub fn Parade.route_meters(self) -> Int {
  @stops.last().map(stop => stop.begins + crossing_meters) else 0
}

pub fn Parade.uses_street(self, a: Junction, b: Junction) -> Bool {
  any k in 1..@stops.size {
    ends = (@stops[k - 1].junction, @stops[k].junction)
    ends == (a, b) or ends == (b, a)
  }
}

// Whether this junction is one of the route's corners. Its ends aren't.
pub fn Parade.turns_at(self, junction: Junction, network: Streets) -> Bool {
  any k in 2..@stops.size {
    @stops[k - 1].junction == junction
      and not network.are_in_line(@stops[k - 2].junction, @stops[k].junction)
  }
}

// When the last band leaves the last junction.
pub fn Parade.ends(self) -> Time { @time_at(@route_meters() + @lineup.meters()) }

// The last band is in the last junction until the parade ends, and then no band is in it again.
pub proof fn ends_as_the_last_band_leaves(march: Parade) {
  claim if march.stops.last() is some(finish) and march.ends() returns ends {
    march.occupies(march.lineup.gaps.size, finish, ends - 1)
      and every band in 0..march.lineup.band_count() {
        every time: Int { time < ends or not march.occupies(band, finish, time) }
      }
  }
}

// Whether any part of a band is inside a junction. Places along the route are multiplied by the
// marching pace, so that they're whole numbers at every millisecond.
pub spec fn Parade.occupies(self, band: Size, stop: Stop, time: Int) -> Bool {
  front = time - @steps_off - @lineup.offset(band) * march_pace
  back = front - band_meters * march_pace
  front >= stop.begins * march_pace and back < (stop.begins + crossing_meters) * march_pace
}

// Whether the slowest walker could enter a junction at this time, and never be in it with a band.
pub spec fn Parade.lets_across(self, junction: Int, entered: Int) -> Bool {
  every stop in @stops { stop.junction != junction or @is_safe(stop, entered) }
}

spec fn Parade.is_safe(self, stop: Stop, entered: Int) -> Bool {
  every band in 0..@lineup.band_count() { @misses(band, stop, entered) }
}

spec fn Parade.misses(self, band: Size, stop: Stop, entered: Int) -> Bool {
  every time in entered..=entered + crossing_meters * slowest_pace {
    not @occupies(band, stop, time)
  }
}

// Whether each junction is open whenever it's safe to cross, and at no other time.
pub spec fn Parade.is_guarded_by(self, closed: Barriers) -> Bool {
  every junction in 0..closed.closures.size {
    every time: Int {
      are_lifted(closed.closures[junction], time) == @lets_across(junction, time)
    }
  }
}

pub fn Parade.announce(self, junction_count: Size) -> Barriers {
  claim result.closures.size == junction_count and @is_guarded_by(result)

  Barriers { closures: List.filled_by(junction_count, junction => @closures_of(junction)) }
}

fn Parade.closures_of(self, junction: Int) -> List<Closure> {
  claim every time: Int { are_lifted(result, time) == @lets_across(junction, time) }

  var closures = List<Closure>()
  for stop in @stops {
    if stop.junction == junction { closures.append(@closures_at(stop)) }
  }

  closures
}

fn Parade.closures_at(self, stop: Stop) -> List<Closure> {
  claim every time: Int { are_lifted(result, time) == @is_safe(stop, time) }

  List.filled_by(@lineup.band_count(), band => @closure_for(band, stop))
}

fn Parade.closure_for(self, band: Size, stop: Stop) -> Closure {
  claim every time: Int {
    (result.from <= time < result.until) != @misses(band, stop, time)
  }

  arrives = @time_at(stop.begins + @lineup.offset(band))
  passing_time = (crossing_meters + band_meters) * march_pace
  Closure { from: arrives - clearing_time, until: arrives + passing_time }
}

// Stepping off at another time moves the whole parade, and its end, by just the difference. Each
// junction closes and reopens that much earlier or later.
pub proof fn moves_with_its_step_off(
  network: Streets,
  route: [Junction],
  lineup: Lineup,
  first: Time,
  second: Time,
) {
  require network.has_route(route)
  claim if Parade(network, route, lineup, first) returns before
      and Parade(network, route, lineup, second) returns after {
    after.is_moved_from(before, second - first, network.links.size)
  }
}

spec fn Parade.is_moved_from(self, before: Parade, change: Int, junction_count: Size) -> Bool {
  @stops == before.stops
    and (if before.ends() returns ended and @ends() returns ends { ends == ended + change })
    and if before.announce(junction_count) returns was and @announce(junction_count) returns now {
      every junction in 0..junction_count {
        every time: Int {
          every moved: Int {
            moved != time + change
              or are_lifted(now.closures[junction], moved)
                == are_lifted(was.closures[junction], time)
          }
        }
      }
    }
}
