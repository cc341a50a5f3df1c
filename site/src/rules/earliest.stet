// Why a search may stop: once it's settled, no lawful trip arrives sooner than the best that it has
// found. Nothing in this file runs.
import ./puzzle { Puzzle }
import ./streets { Junction }
import ./trip { Crossing, Journey, Trip }
import ./units { Time }

// The earliest that a search has got to each junction's barrier, and to the walker's destination.
pub data Earliest { reached: List<Time>, arrives: Time }

pub spec fn Earliest.has_left_door(self, journey: Journey) -> Bool {
  @reached[journey.from.left.to] <= journey.after_leaving(journey.from.left)
    and @reached[journey.from.right.to] <= journey.after_leaving(journey.from.right)
}

// Whether crossing this junction as soon as possible would improve nothing.
pub spec fn Earliest.has_tried(self, junction: Junction, puzzle: Puzzle) -> Bool {
  journey = puzzle.journey
  entered = puzzle.closed.next_open(junction, @reached[junction])
  (every link in puzzle.network.links[junction] {
    @reached[link.to] <= journey.after_crossing(entered, link)
  })
    and (junction != journey.to.left.to
      or @arrives <= journey.after_crossing(entered, journey.to.left))
    and (junction != journey.to.right.to
      or @arrives <= journey.after_crossing(entered, journey.to.right))
}

// Every junction has been tried, or is reached too late to be worth trying.
pub spec fn Earliest.is_settled(self, puzzle: Puzzle) -> Bool {
  @reached.size == puzzle.network.links.size
    and @has_left_door(puzzle.journey)
    and every junction: Junction {
      junction >= @reached.size
        or @has_tried(junction, puzzle)
        or puzzle.estimate(junction, @reached[junction]) >= @arrives
    }
}

// Whether the search got to this barrier no later, or the walker is already too late to beat it.
spec fn Earliest.keeps_up(self, crossing: Crossing, puzzle: Puzzle) -> Bool {
  @reached[crossing.junction] <= crossing.reached
    or puzzle.estimate(crossing.junction, crossing.reached) >= @arrives
}

proof fn keeps_up_for_a_street(best: Earliest, last: Crossing, next: Crossing, puzzle: Puzzle) {
  require best.is_settled(puzzle)
  require puzzle.allows_crossing(last) and best.keeps_up(last, puzzle)
  require puzzle.goes_on(last, next.junction, next.reached)
  claim best.keeps_up(next, puzzle)
}

proof fn keeps_up_all_the_way(best: Earliest, way: [Crossing], last: Size, puzzle: Puzzle) {
  require best.is_settled(puzzle)
  require puzzle.allows_way(way) and last < way.size
  claim best.keeps_up(way[last], puzzle)

  if last == 0 { return }
  keeps_up_all_the_way(best, way, last - 1, puzzle)
  keeps_up_for_a_street(best, way[last - 1], way[last], puzzle)
}

pub proof fn cannot_be_beaten(best: Earliest, other: Trip, puzzle: Puzzle) {
  require best.is_settled(puzzle) and puzzle.allows(other)
  claim best.arrives <= other.arrives

  keeps_up_all_the_way(best, other.crossings, other.crossings.size - 1, puzzle)
}
