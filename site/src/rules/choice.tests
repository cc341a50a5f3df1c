import ../helpers/parades { scribble }
import ../town/ready_made { ReadyMade }
import ../town/residents
import ../town/town { Town }
import ./day { Day, Errand, Leg }
import ./parade { Lineup, usual_step_off }
import ./samples { errand_across, grid, march_south }
import ./units { second }

// Junction 1 is closed from 878.4 seconds to 1213.6, but for a gap from 1017.6 to 1074.4. Junction
// 7 is the same, 280 seconds later.
fn name_of(way: [(Junction, Int)]) -> Choice {
  march = march_south(Lineup(2).with_gap_toggled(0))
  crossings =
    way.map(((junction, at)) => Crossing { junction, reached: at * second, entered: at * second })
  taken = Trip { crossings, arrives: 2000 * second }
  (network, closed) = (grid(), march.announce(9))
  name_for(taken, second, Setting { journey: errand_across(0).outward, network, march, closed })
}

test "a detour that crosses the route twice is named for a gap, or else for its closest shave" {
  expect name_of([(7, 1150), (1, 1400)]) == :race_ahead
  expect name_of([(7, 900), (1, 1220)]) == :go_behind
  expect name_of([(1, 1040), (7, 1158)]) == :use_gap
}

// ## A plain model of README.md's names
//
// It goes by where the streets are drawn, and shares no helper with the code.

fn due_name(leg: Leg, island: Town, route: [Junction], closed: Barriers) -> Choice {
  waited = leg.trip.crossings.sum(at => at.entered - at.reached)
  if leg.lost == 0 { return :unhindered }
  if waited >= leg.lost - waited { return :wait }

  // The way begins and ends with the far end of each door's street.
  var way = leg.trip.crossings.map(at => at.junction)
  (from, to) = (leg.journey.from, leg.journey.to)
  way.insert(0, from.left.to + from.right.to - way[0])
  way.push(to.left.to + to.right.to - way[way.size - 1])

  var shaves = List<(Int, Choice)>(), crosses = false
  for k, at in leg.trip.crossings {
    stop = route.find(at.junction) else continue
    closures = closed.closures[at.junction]
    (closes, reopens) = (closures[0].from, closures[closures.size - 1].until)
    if closes <= at.entered < reopens { return :use_gap }
    shaves.push(
      if at.entered < closes {
        (closes - at.entered, Choice.race_ahead)
      } else {
        (at.entered - reopens, Choice.go_behind)
      }
    )

    if not [way[k], way[k + 2]].all(end => leads_outside(island, route, stop, end)) {
      crosses = true
    }
  }

  var ends = List<(Int, Choice)>()
  for (end, name) in [(route[0], Choice.go_behind), (route[route.size - 1], Choice.race_ahead)] {
    for link in island.streets.links[end] {
      if leg.trip.crossings.any(at => at.junction == link.to) { ends.push((link.meters, name)) }
    }
  }

  earned = if crosses or ends.is_empty() { shaves } else { ends }
  earned.min_by(it => it.0)?.1 else :keep_aside
}

// Whether the street from this stop to a neighbor points away from the inside of a corner.
fn leads_outside(island: Town, route: [Junction], stop: Size, neighbor: Junction) -> Bool {
  if stop == 0 or stop == route.size - 1 { return false }
  ways = [route[stop - 1], route[stop + 1], neighbor].map(end => {
    (island.junctions[end] - island.junctions[route[stop]]).normalize_or_zero()
  })

  (ways[0] + ways[1]).dot(ways[2]) < -0.5
}

fn expect_due_names(island: Town, route: [Junction], lineup: Lineup, errands: [Errand]) {
  march = Parade(island.streets, route, lineup, usual_step_off)
  closed = march.announce(island.junctions.size)
  for outing in Day(island.streets, march, errands).outings {
    for leg in [outing.there, outing.back] {
      expect leg.choice == due_name(leg, island, route, closed)
    }
  }
}

test "every trip around a ready-made parade has its due name, with or without one more gap" {
  set_time_limit(4m)
  (island, ready_made) = (Town(), ReadyMade.all[each(0..ReadyMade.all.size)])
  for lineup in [ready_made.lineup(), ready_made.lineup().with_gap_toggled(5)] {
    expect_due_names(island, ready_made.route(island), lineup, residents.errands(island))
  }
}

test "every trip around a scribbled route has its due name" (strokes: List<u16>, lineup: Lineup) {
  set_time_limit(4m)
  island = Town()
  expect_due_names(island, scribble(island, strokes), lineup, residents.errands(island, 3000))
}
