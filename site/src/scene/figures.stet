// Works out where a walker stands, from their track and the time. This runs on the GPU.
import shading { Vec2, direction, mix, random, saturate, sin, smoothstep }
import ../town/terrace { Building, curb, junction_radius }
import ../town/town { Town }
import ./course { lane }
import ./tracks { Waypoint, waypoint }

const longest_queue = 30.0
const doorway_milliseconds = 9000.0

// `at` is in the middle of a junction, or of the street outside a door. A door has no `radius`, and
// a junction has no `inward`.
pub data Place {
  at: Vec2,
  doorstep: Vec2,
  radius: F32 = 0,
  inward: Vec2 = Vec2.zero(),
  is_stall: Bool = false,
}

// `presence` goes from 0 indoors to 1 in the street.
pub data Figure {
  at: Vec2 = Vec2.zero(),
  heading: Vec2 = Vec2.zero(),
  presence: F32 = 0,
  choice: u32 = 0,
  is_moving: Bool = false,
}

// These are in the order that waypoints count them.
pub fn places(town: Town) -> List<Place> {
  town.junctions.map(at => Place { at, doorstep: at, radius: junction_radius })
    + (town.homes + town.shops).map(building => place_of(town, building))
    + town.stalls.map(stall => Place { ..place_of(town, stall), is_stall: true })
}

fn place_of(town: Town, building: Building) -> Place {
  (left, right) = (town.junctions[building.door.left.to], town.junctions[building.door.right.to])

  // A street's length may have been rounded up, which would put its last door past the barrier.
  far_barrier = (right - left).length() - junction_radius
  distance = min(junction_radius + F32(building.door.left.meters), far_barrier)
  Place {
    at: left + (right - left).normalize_or_zero() * distance,
    doorstep: building.doorstep,
    inward: building.inward,
  }
}

pub fn figure_at(
  walker: Int,
  now: u32,
  starts: [u32],
  words: [u32],
  all_places: [Place],
) -> Figure {
  (first, last) = (Int(starts[walker]), Int(starts[walker + 1]) - 1)
  if now < waypoint(words, first).left or now >= waypoint(words, last).reached { return Figure {} }

  var index = first, last_door = waypoint(words, first)
  while waypoint(words, index + 1).left <= now {
    index += 1
    if all_places[waypoint(words, index).place].radius == 0 { last_door = waypoint(words, index) }
  }

  (from, to) = (waypoint(words, index), waypoint(words, index + 1))
  (start, end) = (all_places[from.place], all_places[to.place])
  if end.radius == 0 and now >= to.reached { return visiting(walker, now, to, end) }

  street = Stretch(walker, start, end, to)
  across = 2 * start.radius
  walked = (across + street.length)
    * saturate((F32(now - from.left) + 1) / (F32(to.reached - from.left) + 1))
  var figure = street.figure_at(walked - across)
  if walked < across {
    approach = Stretch(walker, all_places[waypoint(words, index - 1).place], start, from)
    figure = crossing(approach, start.at, street, walked / across)
  }

  figure.choice = to.choice
  figure.use_door(all_places[last_door.place], now - last_door.left)
  if end.radius == 0 { figure.use_door(end, to.reached - now) }
  figure
}

// A walker's line along one street. They stop `reach` meters along it, which is short of its end if
// they have to queue there.
data Stretch { from: Vec2, heading: Vec2, sideways: Vec2, length: F32, reach: F32 }

// Everyone keeps to the right, and on the parade's own streets they keep to the curb. There they
// stay on their door's side, even if that's the left, since a band may be between them and the
// other.
fn Stretch.new(walker: Int, start: Place, end: Place, to: Waypoint) -> Stretch {
  heading = (end.at - start.at).normalize_or_zero()
  innermost: F32 = if to.is_beside_parade { lane + 1.5 } else { 0.5 }
  right = heading.perpendicular()
  keeps_left = to.is_beside_parade and (start.inward + end.inward).dot(right) < 0
  side = if keeps_left { -right } else { right }
  sideways = side * mix(innermost, curb - 0.8, random(3 * walker))
  length = max((end.at - start.at).length() - start.radius - end.radius, 0)

  waited_seconds = if end.radius > 0 { F32(to.left - to.reached) / 1000 } else { 0 }
  queue = min(1 + random(3 * walker + 1).powi(2) * longest_queue, waited_seconds)
  Stretch {
    from: start.at + heading * start.radius + sideways,
    heading,
    sideways,
    length,
    reach: max(length - queue, 0),
  }
}

fn Stretch.figure_at(self, meters: F32) -> Figure {
  Figure {
    at: @from + @heading * min(meters, @reach),
    heading: @heading,
    presence: 1,
    is_moving: meters < @reach,
  }
}

// A walker curves from one street's barrier to the start of the next. Those in a queue keep to
// their line as far as the barrier, since a band may still be beside them. They have further to go
// in the same time, so a crowd surges when its barrier lifts.
fn crossing(approach: Stretch, middle: Vec2, exit: Stretch, progress: F32) -> Figure {
  barrier = approach.from + approach.heading * approach.length
  corner =
    middle + (approach.sideways + exit.sideways) / max(1 + approach.heading.dot(exit.heading), 1)
  curve_meters = (corner - barrier).length() + (exit.from - corner).length()
  past_barrier = mix(approach.reach - approach.length, curve_meters, progress)
  turned = saturate(past_barrier / curve_meters)
  (early, late) = (barrier.mix(corner, turned), corner.mix(exit.from, turned))
  Figure {
    at: early.mix(late, turned) + approach.heading * min(past_barrier, 0),
    heading: (late - early).normalize_or_zero(),
    presence: 1,
    is_moving: true,
  }
}

// A walker goes along the pavement before they step off it, so as not to cut a junction's corner.
fn Figure.use_door(edit self, door: Place, milliseconds_away: u32) {
  outside = saturate(F32(milliseconds_away) / doorway_milliseconds)
  outward = door.inward * (@at - door.doorstep).dot(door.inward)
  along = @at - door.doorstep - outward
  @at = door.doorstep + along * smoothstep(0, 0.5, outside) + outward * smoothstep(0.2, 1, outside)
  @presence *= saturate(0.3 + outside * 3)
}

// A visitor is out of sight, unless they're at a market.
fn visiting(walker: Int, now: u32, visit: Waypoint, place: Place) -> Figure {
  from_stall = smoothstep(0, 30_000, F32(min(now - visit.reached, visit.left - now)))
  wander = sin(F32(now - visit.reached) / 25_000 + random(3 * walker) * 60)
  stroll =
    place.inward * mix(11, 22, random(3 * walker + 2)) + place.inward.perpendicular() * (wander * 7)
  Figure {
    at: place.doorstep + stroll * from_stall,
    heading: direction(F32(walker % 7) + wander),
    presence: if place.is_stall { 1 } else { 0 },
  }
}
