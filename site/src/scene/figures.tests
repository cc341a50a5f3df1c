// The rules are proved of the plan. These tests check that the picture is true to it.
import ../helpers/parades { parade_of }
import ../rules/barriers { Barriers }
import ../rules/cell { Cell }
import ../rules/census { stage_of }
import ../rules/day { Day, Leg }
import ../rules/parade { Lineup, Parade, band_meters, usual_step_off }
import ../rules/sketch { Sketch }
import ../rules/streets
import ../rules/units { Time, minute, second }
import ../town/ready_made { ReadyMade }
import ../town/residents
import ./bands { Bands }
import ./course { Course, marched_by }
import ./marks { Mark }
import ./tracks { Tracks }

data Sample { town: Town, march: Parade, today: Day, planned: Tracks, all_places: List<Place> }

fn Sample.new(ready_made: ReadyMade, walker_count: Size) -> Sample {
  island = Town()
  Sample.around(island, parade_of(island, ready_made), walker_count)
}

fn Sample.around(island: Town, march: Parade, walker_count: Size) -> Sample {
  today = Day(island.streets, march, residents.errands(island, walker_count))
  planned = Tracks(today, march, island.junctions.size)
  Sample { town: island, march, today, planned, all_places: places(island) }
}

fn Sample.figure(self, walker: Int, now: Time) -> Figure {
  figure_at(walker, u32(now), @planned.starts, @planned.words, @all_places)
}

// The middles of the junctions that have some of a band in them.
fn Sample.occupied(self, now: Time) -> List<Vec2> {
  fronts = List.filled_by(
    @march.lineup.band_count(),
    band => marched_by(@march, now) - F32(@march.lineup.offset(band)),
  )
  @march.stops
    .filter(stop => fronts.any(front => 0 <= front - F32(stop.begins) < F32(band_meters + 24)))
    .map(stop => @town.junctions[stop.junction])
}

test "nobody is drawn in a junction that the parade occupies" {
  sample = Sample(each(ReadyMade.high_street, ReadyMade.grand_circle, ReadyMade.canal_side), 2400)
  for now in 15 * minute..80 * minute by 23 * second {
    occupied = sample.occupied(now)
    for walker in 0..2400 {
      figure = sample.figure(walker, now)
      if figure.presence == 0 { continue }
      for middle in occupied {
        expect (figure.at - middle).length() >= junction_radius - 0.01
      }
    }
  }
}

// The discs that the bands' ribbons are drawn with.
fn Sample.ribbons(self, now: Time) -> List<Mark> {
  Bands(Course(@town, @march), @march.lineup, marched_by(@march, now)).ribbons
}

fn is_inside(at: Vec2, ribbons: [Mark]) -> Bool {
  ribbons.any(disc => -lane < at.x - disc.from.x < lane and (at - disc.from).length() < disc.radius)
}

// No band or walker takes this long over a street.
const block_time = 150 * second

// The seconds that a leg spends on its way to or from a junction that the parade is near.
fn seconds_near_parade(leg: Leg, closed: Barriers) -> List<Int> {
  var seconds = List<Int>()
  crossings = leg.trip.crossings
  for k, crossing in crossings {
    closures = closed.closures[crossing.junction]
    if closures.is_empty() { continue }
    approaches = if k == 0 { leg.journey.departs } else { crossings[k - 1].entered }
    is_past = crossings.get(k + 1)?.entered else leg.trip.arrives
    from = max(approaches, closures[0].from - block_time) / second
    until = min(is_past, closures[closures.size - 1].until + block_time) / second
    for at in max(from, (seconds.last() else 0) + 1)..=until { seconds.push(at) }
  }

  seconds
}

fn Sample.expect_everyone_to_keep_clear(self) {
  closed = @march.announce(@town.junctions.size)
  second_count = (@march.ends() + block_time) / second + 1
  ribbons = List.filled_by(second_count, at => @ribbons(at * second))
  occupied = List.filled_by(second_count, at => @occupied(at * second))
  var trampled = Set<Int>(), looks = 0
  for walker, outing in @today.outings {
    for at in seconds_near_parade(outing.there, closed) + seconds_near_parade(outing.back, closed) {
      figure = @figure(walker, at * second)
      if figure.presence == 0 { continue }
      looks += 1
      is_in_junction =
        occupied[at].any(middle => (figure.at - middle).length() < junction_radius - 0.01)
      if is_in_junction or is_inside(figure.at, ribbons[at]) { _ = trampled.add(walker) }
    }
  }

  expect trampled.size == 0
  expect looks > 10 * @today.outings.size
}

test "none of the forty thousand is ever drawn inside a ready-made parade" {
  set_time_limit(8m)
  Sample(ReadyMade.all[each(0..ReadyMade.all.size)], 40_000).expect_everyone_to_keep_clear()
}

test "nor inside one that turns at every junction, and has every gap open" {
  set_time_limit(8m)
  island = Town()
  var route = Sketch()
  for step in 0..8 {
    route.reach_for(island.streets, island.junction_at(Cell { column: 3 + step, row: 3 + step }))
  }

  for step in 0..8 {
    route.reach_for(island.streets, island.junction_at(Cell { column: 11 + step, row: 9 - step }))
  }

  march =
    Parade(island.streets, route.junctions, Lineup { gaps: List.filled(17, true) }, usual_step_off)
  Sample.around(island, march, 40_000).expect_everyone_to_keep_clear()
}

test "nor inside one that steps off as early or as late as it can" {
  set_time_limit(8m)
  island = Town()
  march = parade_of(island, :high_street, steps_off: each(0, 60) * minute)
  Sample.around(island, march, 40_000).expect_everyone_to_keep_clear()
}

test "a walker whose door is on the left doesn't cross the street through a band" {
  sample = Sample(:high_street, 15_069)
  figure = sample.figure(15_068, 984_000)
  expect sample.ribbons(984_000).any(disc => (figure.at - disc.from).length() < 13)
  expect figure.presence > 0 and not is_inside(figure.at, sample.ribbons(984_000))
}

test "a walker whose door faces a closed junction waits outside it" {
  island = Town()
  route: List<streets.Junction> = [
    120, 141, 162, 161, 181, 180, 179, 178, 177, 157, 156, 135, 114, 113, 134, 155, 175, 195, 213,
    212, 194, 174, 154, 133, 112, 91, 92, 72, 73, 74, 75, 76, 77, 78, 79, 59, 58, 57, 56, 55, 54,
    53, 52, 51,
  ]
  lineup = Lineup { gaps: List.filled_by(17, band => band is 0 | 9 | 11 | 12 | 16) }
  sample = Sample.around(island, Parade(island.streets, route, lineup, usual_step_off), 19_986)
  figure = sample.figure(19_985, 3_970_000)
  expect not figure.is_moving
    and junction_radius <= (figure.at - island.junctions[157]).length() < 13
}

test "every door's place in the street is between the barriers" {
  island = Town()
  for door in places(island)[island.junctions.size..] {
    expect island.junctions.all(middle => (door.at - middle).length() >= junction_radius - 0.01)
  }
}

test "a walker is drawn while they're out, standing while they wait, and not while they're home" {
  sample = Sample(:high_street, 2400)
  var seen_waiting = 0
  for now in 0..sample.today.ends by 97 * second {
    for walker, outing in sample.today.outings {
      figure = sample.figure(walker, now)
      match stage_of(outing, now) {
        :yet_to_leave | :home_again => expect figure.presence == 0
        :walking => expect figure.presence > 0
        :waiting => {
          expect figure.presence > 0 and not figure.is_moving
          seen_waiting += 1
        }
        :visiting => {
          is_at_market =
            outing.errand.destination >= sample.town.homes.size + sample.town.shops.size
          expect (figure.presence > 0) == is_at_market
        }
      }
    }
  }

  expect seen_waiting > 50
}

test "a walker goes from their doorstep to their errand and back, and never jumps" {
  sample = Sample(:grand_circle, 2400)
  buildings = sample.town.buildings()
  for walker in 0..2400 by 7 {
    outing = sample.today.outings[walker]
    home = buildings[outing.errand.home].doorstep
    var before = home
    for now in outing.there.journey.departs..outing.back.trip.arrives by second {
      at = sample.figure(walker, now).at
      expect (at - before).length() < 7
      before = at
    }

    expect (before - home).length() < 3
    arrival = sample.figure(walker, outing.there.trip.arrives).at
    expect (arrival - buildings[outing.errand.destination].doorstep).length() < 0.1
  }
}
