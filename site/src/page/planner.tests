// These run the whole island at its real size.
import ../helpers/parades { parade_of, scribble, spiral }
import ../rules/household { usual_trip }
import ../rules/parade { Lineup, usual_step_off }
import ../rules/units { minute }
import ../town/ready_made { ReadyMade }

test "everyone gets home from the longest parades, early or late, with no gaps or with every gap" {
  set_time_limit(4m)
  var planner = Planner()
  lineup = Lineup { gaps: List.filled(17, each(false, true)) }
  forecast = planner.plan(spiral(planner.town, lineup, each(0, 15, 60) * minute))
  at_the_end = planner.report(forecast.ends)
  expect at_the_end.census == Census { home_again: 40_000 }
  expect at_the_end.losses.sum() == forecast.evening.lost > 0
  expect forecast.tracks.starts.size == 40_001 and forecast.ends < 240 * minute
}

// This changes with any trip's way, waits, arrival or loss.
fn digest_of(today: Day) -> Int {
  var digest = 0
  for leg in today.outings.flat_map(outing => [outing.there, outing.back]) {
    way = leg.trip.crossings.flat_map(at => [Int(at.junction), Int(at.reached), Int(at.entered)])
    for number in way + [Int(leg.trip.arrives), Int(leg.lost)] {
      digest = (digest * 1009 + number) % 1_000_000_007
    }
  }

  digest
}

// These trips are those of the last version in which every parade stepped off at 7:15.
test "at 7:15, every trip around a ready-made parade takes the way and the time that it always did" {
  set_time_limit(4m)
  planner = Planner()
  digests = ReadyMade.all.map(ready_made => {
    digest_of(Day(planner.town.streets, parade_of(planner.town, ready_made), planner.errands))
  })

  expect digests == [213_238_960, 162_662_236, 925_495_318]
}

test "the time that a trip loses is what a search with nothing closed would save" {
  set_time_limit(4m)
  planner = Planner()
  network = planner.town.streets
  for outing in Day(network, spiral(planner.town, Lineup(18)), planner.errands).outings {
    for leg in [outing.there, outing.back] {
      expect leg.lost == leg.trip.arrives - usual_trip(network, leg.journey).arrives
      expect leg.lost >= leg.trip.waited()
    }
  }
}

test "the cards, the doorsteps and the advice are all about the latest plan" {
  set_time_limit(4m)
  var planner = Planner()
  _ = planner.plan(spiral(planner.town, Lineup(2)))
  march = spiral(planner.town, Lineup(9).with_gap_toggled(4))
  forecast = planner.plan(march)
  expect planner.lost_to(march) == forecast.evening.lost
  expect planner.evening_with(march) == forecast.evening
  expect planner.evening_with(spiral(planner.town, Lineup(3))).lost < forecast.evening.lost

  for home, charged in planner.report(forecast.ends).losses {
    card = planner.visit(home) else panic("the day has been planned")
    expect card.lost == charged == forecast.evening.losses[home]
    expect card.usual.arrives == card.worst.leg.trip.arrives - card.worst.leg.lost
  }
}

test "any scribble on the island can be planned, and gets its walkers home" (
  strokes: List<u16>,
  lineup: Lineup,
) {
  set_time_limit(4m)
  island = Town()
  march = Parade(island.streets, scribble(island, strokes), lineup, usual_step_off)
  var planner = Planner { errands: residents.errands(island, 500), town: island }
  forecast = planner.plan(march)
  expect planner.report(forecast.ends).census == Census { home_again: 500 }
  expect forecast.ends < 240 * minute
}
