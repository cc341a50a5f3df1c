import ./barriers { Barriers, Closure }
import ./samples { door_between, grid, in_a_row }
import ./streets { Street, Streets }
import ./trip { Journey }
import ./units { second }

// From the street left of the middle junction to the street right of it. A block takes 60 seconds,
// and the walker reaches the middle junction after 22.8.
fn across() -> Journey {
  Journey { from: door_between(3, 4), to: door_between(4, 5), departs: 0, pace: 600 }
}

// Each closure is a junction and two times in seconds.
fn closing(spans: [(Int, Int, Int)], junction_count: Size = 9) -> Barriers {
  var closures = List.filled(junction_count, List<Closure>())
  for (junction, from, until) in spans {
    closures[junction].push(Closure { from: from * second, until: until * second })
  }

  Barriers { closures }
}

fn trip_across(spans: [(Int, Int, Int)]) -> Trip {
  quickest(Puzzle { network: grid(), closed: closing(spans), journey: across() })
    else panic("the grid is joined up")
}

fn way_of(found: Trip) -> List<Junction> { found.crossings.map(crossing => crossing.junction) }

test "with nothing closed, a walker goes straight there" {
  expect trip_across([]) == Trip {
    crossings: [Crossing { junction: 4, reached: 22_800, entered: 22_800 }],
    arrives: 60_000,
  }
}

test "a walker waits when that's a second quicker than going around" {
  found = trip_across([(4, 0, 261)])
  expect way_of(found) == [4] and found.waited() == 238_200 and found.arrives == 298_200
}

test "a walker goes around when that's quicker than waiting" {
  found = trip_across([(4, 0, 263), (7, 0, 999)])
  expect way_of(found) == [3, 0, 1, 2, 5] and found.waited() == 0 and found.arrives == 300_000
}

test "a walker heads for a junction that's closed now, but will be open by then" {
  expect way_of(trip_across([(4, 0, 999), (7, 0, 140), (1, 140, 999)])) == [3, 6, 7, 8, 5]
}

test "a walker whose own street is closed at both ends waits for the better end" {
  expect trip_across([(3, 0, 500), (4, 0, 700)]).arrives == 737_200
  expect trip_across([(3, 0, 500), (4, 0, 900)]).arrives == 777_200
}

test "there's no trip between streets that don't meet" {
  apart = Streets(in_a_row(4), [
    Street { from: 0, to: 1, meters: 76 },
    Street { from: 2, to: 3, meters: 76 },
  ])
  journey = Journey { ..across(), from: door_between(0, 1), to: door_between(2, 3) }
  expect quickest(Puzzle { network: apart, closed: closing([], 4), journey }) is none
}

// Floods the town a second at a time, with a walker at every barrier that one could have reached.
// At a pace of 750, every time is a whole number of seconds.
fn flood(network: Streets, spans: [(Int, Int, Int)], journey: Journey) -> Int {
  var reached = List.filled(16, 99_999), arrives = 99_999, now = 0
  for link in [journey.from.left, journey.from.right] { reached[link.to] = link.meters * 3 / 4 }
  while now < arrives {
    for here in 0..16 {
      is_closed = spans.any(((junction, from, until)) => junction == here and from <= now < until)
      if is_closed or reached[here] > now { continue }
      for link in network.links[here] { reached[link.to] = min(reached[link.to], now + 75) }
      for link in [journey.to.left, journey.to.right] {
        if link.to == here { arrives = min(arrives, now + 18 + link.meters * 3 / 4) }
      }
    }

    now += 1
  }

  arrives * second
}

type Corner = Int where 0 <= it < 16
type Block = Int where 0 <= it < 12
type Seconds = Int where 0 <= it <= 600

test "the search arrives when a flood of walkers first does" (
  closed: List<(Corner, Seconds, Seconds)>,
  from: Block,
  to: Block,
) {
  spans = closed.map(((junction, begins, lasts)) => (Int(junction), Int(begins), begins + lasts))
  journey = Journey {
    from: door_between(from, from + 4, from_left: 20),
    to: door_between(to, to + 4, from_left: 44),
    departs: 0,
    pace: 750,
  }

  (network, barriers) = (grid(4), closing(spans, 16))
  found = quickest(Puzzle { network, closed: barriers, journey })
  expect found?.arrives == flood(network, spans, journey)
}
