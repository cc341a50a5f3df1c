// Everyone's day, packed into words that are quick to send from a worker and on to the GPU.
import ../rules/choice { Choice }
import ../rules/day { Day, Leg }
import ../rules/parade { Parade }
import ../rules/streets { Door, Junction }
import ../rules/units { Time }

const words_per_waypoint = 3

// A door or a junction on a walker's way. `place` counts through the junctions, and then through
// the buildings. `choice` and `is_beside_parade` describe the walk that leads up to it.
pub data Waypoint { place: u32, reached: u32, left: u32, choice: u32, is_beside_parade: Bool }

// Walker k has the waypoints from `starts[k]` up to `starts[k + 1]`.
pub data Tracks { starts: List<u32> = [0], words: List<u32> = [] }

pub fn waypoint(words: [u32], index: Int) -> Waypoint {
  at = index * words_per_waypoint
  Waypoint {
    place: words[at] >> 4,
    choice: (words[at] >> 1) & 7,
    is_beside_parade: words[at] & 1 == 1,
    reached: words[at + 1],
    left: words[at + 2],
  }
}

pub fn Tracks.new(today: Day, march: Parade, junction_count: Size) -> Tracks {
  var writer = Writer { route: RouteIndex(march, junction_count) }
  for outing in today.outings {
    (there, back) = (outing.there, outing.back)
    (home, destination) =
      (junction_count + outing.errand.home, junction_count + outing.errand.destination)
    writer.add(home, 0, there.journey.departs, :unhindered, false)
    writer.add_leg(there, destination, back.journey.departs)
    writer.add_leg(back, home, back.trip.arrives)
    writer.tracks.starts.push(u32(writer.tracks.words.size / words_per_waypoint))
  }

  take writer.tracks
}

type Writer { tracks: Tracks = Tracks {}, route: RouteIndex }

fn Writer.add_leg(edit self, leg: Leg, destination: Size, stays_until: Time) {
  var previous: Junction? = none
  for crossing in leg.trip.crossings {
    is_beside = match previous {
      some(junction) => @route.uses_street(junction, crossing.junction)
      none => @opens_on_route(leg.journey.from)
    }

    @add(crossing.junction, crossing.reached, crossing.entered, leg.choice, is_beside)
    previous = crossing.junction
  }

  @add(destination, leg.trip.arrives, stays_until, leg.choice, @opens_on_route(leg.journey.to))
}

fn Writer.add(
  edit self,
  place: Size,
  reached: Time,
  left: Time,
  made: Choice,
  is_beside_parade: Bool,
) {
  @tracks.words.push(
    (u32(place) << 4) | (u32(Int(made)) << 1) | if is_beside_parade { 1 } else { 0 }
  )
  @tracks.words.push(u32(reached))
  @tracks.words.push(u32(left))
}

fn Writer.opens_on_route(self, door: Door) -> Bool {
  @route.uses_street(door.left.to, door.right.to)
}

// This answers as `Parade.uses_street` does, but without searching the route. Every waypoint asks,
// and searching would add about a tenth of a second to each long parade's plan. `next_stop` says
// where the parade goes from each junction.
type RouteIndex { next_stop: List<Junction?> }

fn RouteIndex.new(march: Parade, junction_count: Size) -> RouteIndex {
  var next_stop: List<Junction?> = List.filled(junction_count, none)
  for k in 1..march.stops.size {
    next_stop[march.stops[k - 1].junction] = march.stops[k].junction
  }

  RouteIndex { next_stop }
}

fn RouteIndex.uses_street(self, a: Junction, b: Junction) -> Bool {
  @next_stop[a] == b or @next_stop[b] == a
}
