// The rules are proved of the plan. These tests check that the picture is true to it.
import ../rules/census { stage_of }
import ../rules/day { Day }
import ../rules/parade { Parade, band_meters }
import ../rules/units { Time, minute, second }
import ../town/residents
import ../town/tour { Outline }
import ./course { marched_by }
import ./tracks { Tracks }

data Sample { town: Town, march: Parade, today: Day, planned: Tracks, all_places: List<Place> }

fn Sample.new(outline: Outline, walker_count: Size) -> Sample {
  island = Town()
  march = Parade(island.streets, outline.route(island), outline.lineup())
  today = Day(island.streets, march, residents.errands(island, walker_count))
  planned = Tracks(today, march, island.junctions.size)
  Sample { town: island, march, today, planned, all_places: places(island) }
}

fn Sample.figure(self, walker: Int, now: Time) -> Figure {
  figure_at(walker, u32(now), @planned.starts, @planned.words, @all_places)
}

// The middles of the junctions that have some of a band in them.
fn Sample.occupied(self, now: Time) -> List<Vec2> {
  fronts = List.filled_by(
    @march.lineup.band_count(),
    band => marched_by(now) - F32(@march.lineup.offset(band)),
  )
  @march.stops
    .filter(stop => fronts.any(front => 0 <= front - F32(stop.begins) < F32(band_meters + 24)))
    .map(stop => @town.junctions[stop.junction])
}

test "nobody is drawn in a junction that the parade occupies" {
  sample = Sample(each(Outline.high_street, Outline.grand_circle, Outline.canal_side), 2400)
  for now in 15 * minute..80 * minute by 23 * second {
    occupied = sample.occupied(now)
    for walker in 0..2400 {
      figure = sample.figure(walker, now)
      if figure.presence == 0 { continue }
      for middle in occupied {
        expect (figure.at - middle).length() >= junction_radius - 0.01
      }
    }
  }
}

test "a walker is drawn while they're out, standing while they wait, and not while they're home" {
  sample = Sample(:high_street, 2400)
  var seen_waiting = 0
  for now in 0..sample.today.ends by 97 * second {
    for walker, outing in sample.today.outings {
      figure = sample.figure(walker, now)
      match stage_of(outing, now) {
        :yet_to_leave | :home_again => expect figure.presence == 0
        :walking => expect figure.presence > 0
        :waiting => {
          expect figure.presence > 0 and not figure.is_moving
          seen_waiting += 1
        }
        :visiting => {
          is_at_market =
            outing.errand.destination >= sample.town.homes.size + sample.town.shops.size
          expect (figure.presence > 0) == is_at_market
        }
      }
    }
  }

  expect seen_waiting > 50
}

test "a walker goes from their doorstep to their errand and back, and never jumps" {
  sample = Sample(:grand_circle, 2400)
  buildings = sample.town.buildings()
  for walker in 0..2400 by 7 {
    outing = sample.today.outings[walker]
    home = buildings[outing.errand.home].doorstep
    var before = home
    for now in outing.there.journey.departs..outing.back.trip.arrives by second {
      at = sample.figure(walker, now).at
      expect (at - before).length() < 7
      before = at
    }

    expect (before - home).length() < 3
    arrival = sample.figure(walker, outing.there.trip.arrives).at
    expect (arrival - buildings[outing.errand.destination].doorstep).length() < 0.1
  }
}
