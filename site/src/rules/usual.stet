// When a walker would arrive on a day with no parade, and why the distance between their doors
// gives that time without a search. Nothing in this file runs.
import ./barriers { Barriers }
import ./puzzle { Puzzle, fits }
import ./streets { Streets, crossing_meters }
import ./trip { Crossing, Journey, Trip }
import ./units { end_of_time }

// Whether this is when the quickest trip arrives, if no junction is ever closed.
pub spec fn is_usual_arrival(arrives: Int, network: Streets, journey: Journey) -> Bool {
  every closed: Barriers {
    if closed.never_fall() and fits(network, closed, journey) {
      is_quickest_arrival(arrives, Puzzle { network, closed, journey })
    }
  }
}

spec fn is_quickest_arrival(arrives: Int, posed: Puzzle) -> Bool {
  any quickest: Trip { posed.is_solved_by(quickest) and quickest.arrives == arrives }
}

pub proof fn distance_gives_usual_arrival(network: Streets, journey: Journey) {
  require network.has_door(journey.from) and network.has_door(journey.to)
  require by_distance(network, journey) <= end_of_time
  claim is_usual_arrival(by_distance(network, journey), network, journey)

  prove every closed: Barriers {
    if closed.never_fall() and fits(network, closed, journey) {
      is_quickest_arrival(by_distance(network, journey), Puzzle { network, closed, journey })
    }
  } by {
    distance_gives_quickest_arrival(Puzzle { network, closed, journey })
  }
}

spec fn by_distance(network: Streets, journey: Journey) -> Int {
  journey.departs + network.distance_between(journey.from, journey.to) * journey.pace
}

proof fn distance_gives_quickest_arrival(posed: Puzzle) {
  spec arrives = by_distance(posed.network, posed.journey)

  require posed.closed.never_fall() and arrives <= end_of_time

  claim is_quickest_arrival(arrives, posed)

  some_trip_is_as_short(posed)
  prove every other: Trip {
    if posed.allows(other) { arrives <= other.arrives }
  } by {
    no_trip_is_shorter(other, posed)
  }
}

// ## No trip is shorter than the distance

pub proof fn no_trip_is_shorter(taken: Trip, posed: Puzzle) {
  require posed.allows(taken)
  claim by_distance(posed.network, posed.journey)
    <= taken.arrives - waits(taken.crossings)
    <= taken.arrives

  no_way_is_shorter(taken.crossings, taken.crossings.size - 1, posed)
}

spec fn waits(way: [Crossing]) -> Int { way.sum(crossing => crossing.entered - crossing.reached) }

proof fn no_way_is_shorter(way: [Crossing], last: Size, posed: Puzzle) {
  require posed.allows_way(way) and last < way.size
  claim by_distance(posed.network, posed.journey) + waits(way[..last + 1])
    <= posed.estimate(way[last].junction, way[last].entered)

  if last == 0 { return }
  no_way_is_shorter(way, last - 1, posed)
  no_street_is_shorter(way[last - 1], way[last], posed)
}

proof fn no_street_is_shorter(last: Crossing, next: Crossing, posed: Puzzle) {
  require posed.allows_crossing(last) and posed.goes_on(last, next.junction, next.reached)
  claim posed.estimate(last.junction, last.entered) <= posed.estimate(next.junction, next.reached)
}

// ## With nothing closed, some trip is as short

spec fn can_arrive_by(time: Int, posed: Puzzle) -> Bool {
  any taken: Trip { posed.allows(taken) and taken.arrives <= time }
}

proof fn some_trip_is_as_short(posed: Puzzle) {
  spec arrives = by_distance(posed.network, posed.journey)

  require posed.closed.never_fall() and arrives <= end_of_time

  claim can_arrive_by(arrives, posed)

  (network, from, to) = (posed.network, posed.journey.from, posed.journey.to)
  by_left = from.left.meters + network.distance_to_door(from.left.to, to)
  link = if by_left == network.distance_between(from, to) { from.left } else { from.right }
  reached = posed.journey.after_leaving(link)
  can_be_finished([Crossing { junction: link.to, reached, entered: reached }], arrives, posed)
}

// The walker keeps taking a street that leaves their estimate as it was.
proof fn can_be_finished(way: [Crossing], arrives: Int, posed: Puzzle) {
  require posed.closed.never_fall() and posed.allows_way(way)

  spec last = way[way.size - 1]

  require posed.estimate(last.junction, last.entered) <= arrives <= end_of_time

  // This shows that the way is short enough to fit in a Trip.
  require way.size <= last.entered + 1

  claim can_arrive_by(arrives, posed)

  decreases end_of_time - last.entered

  (network, journey) = (posed.network, posed.journey)
  remaining = network.distance_to_door(last.junction, journey.to)
  if [journey.to.left, journey.to.right].first_where(
    it => it.to == last.junction and crossing_meters + it.meters == remaining
  ) is some(link) {
    taken = Trip { crossings: way, arrives: journey.after_crossing(last.entered, link) }
    prove posed.allows(taken) and taken.arrives <= arrives
    return
  }

  network.has_next_step(last.junction, journey.to)
  link = network.links[last.junction].first_where(
    it => crossing_meters + it.meters + network.distance_to_door(it.to, journey.to) <= remaining
  ) else return
  reached = journey.after_crossing(last.entered, link)
  can_be_finished(way + [Crossing { junction: link.to, reached, entered: reached }], arrives, posed)
}
