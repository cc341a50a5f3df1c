// What a walker may do, and what it means to do it best. The search is proved against this.
import ./barriers { Barriers }
import ./streets { Junction, Streets }
import ./trip { Crossing, Journey, Trip }
import ./units { Time }

// All that a walker knows when they plan a trip.
pub data Puzzle { network: read Streets, closed: read Barriers, journey: Journey }
  where fits(network, closed, journey)

// Whether the closures and the doors belong to these streets.
pub fn fits(network: Streets, closed: Barriers, journey: Journey) -> Bool {
  network.has_door(journey.from)
    and network.has_door(journey.to)
    and closed.closures.size == network.links.size
}

// When a walker who is at a barrier at this time would arrive, if nothing were closed.
pub fn Puzzle.estimate(self, junction: Junction, time: Time) -> Int {
  time + @network.distance_to_door(junction, @journey.to) * @journey.pace
}

// A trip has to follow the streets from door to door at the walker's own pace, and only enter a
// junction while it's open. It may wander, and may wait at any barrier for as long as it likes.
pub spec fn Puzzle.allows(self, taken: Trip) -> Bool {
  @allows_way(taken.crossings)
    and @ends_with(taken.crossings[taken.crossings.size - 1], taken.arrives)
}

pub spec fn Puzzle.is_solved_by(self, taken: Trip) -> Bool {
  @allows(taken) and every other: Trip {
    if @allows(other) { taken.arrives <= other.arrives }
  }
}

// Whether a trip may begin with these crossings.
pub spec fn Puzzle.allows_way(self, way: [Crossing]) -> Bool {
  way.size > 0
    and @begins_with(way[0].junction, way[0].reached)
    and (every crossing in way { @allows_crossing(crossing) })
    and every k in 1..way.size { @goes_on(way[k - 1], way[k].junction, way[k].reached) }
}

pub spec fn Puzzle.allows_crossing(self, crossing: Crossing) -> Bool {
  crossing.junction < @network.links.size
    and crossing.reached <= crossing.entered
    and @closed.is_open(crossing.junction, crossing.entered)
}

// Whether the walker only waited while the barrier was down.
pub spec fn Puzzle.is_prompt(self, crossing: Crossing) -> Bool {
  every time in crossing.reached..crossing.entered { not @closed.is_open(crossing.junction, time) }
}

pub spec fn Puzzle.begins_with(self, junction: Int, reached: Int) -> Bool {
  (left, right) = (@journey.from.left, @journey.from.right)
  (junction == left.to and reached == @journey.after_leaving(left))
    or (junction == right.to and reached == @journey.after_leaving(right))
}

pub spec fn Puzzle.goes_on(self, last: Crossing, junction: Int, reached: Int) -> Bool {
  any link in @network.links[last.junction] {
    junction == link.to and reached == @journey.after_crossing(last.entered, link)
  }
}

pub spec fn Puzzle.ends_with(self, last: Crossing, arrives: Int) -> Bool {
  (left, right) = (@journey.to.left, @journey.to.right)
  (last.junction == left.to and arrives == @journey.after_crossing(last.entered, left))
    or (last.junction == right.to and arrives == @journey.after_crossing(last.entered, right))
}

pub proof fn times_run_forward(taken: Trip, puzzle: Puzzle) {
  require puzzle.allows(taken)
  claim taken.is_after(puzzle.journey.departs)

  times_run_forward_to(taken.crossings.size - 1, taken.crossings, puzzle)
}

proof fn times_run_forward_to(last: Size, way: [Crossing], puzzle: Puzzle) {
  require puzzle.allows_way(way) and last < way.size
  claim every k in 0..=last {
    puzzle.journey.departs <= way[k].reached and way[k].entered <= way[last].entered
  }

  if last > 0 { times_run_forward_to(last - 1, way, puzzle) }
}
