// The crossings that a search has tried. They form a tree that grows out from the walker's door.
import ./puzzle { Puzzle }
import ./trip { Crossing }

// `previous` is the index of the visit that led here, or none if the walker came from their door.
pub data Visit { crossing: Crossing, previous: Size? }

// Whether a walker can go on from that visit, or from their door, to reach a junction at this time.
pub spec fn leads_to(
  visits: [Visit],
  previous: Size?,
  junction: Int,
  reached: Int,
  puzzle: Puzzle,
) -> Bool {
  index = previous else return puzzle.begins_with(junction, reached)
  index < visits.size and puzzle.goes_on(visits[index].crossing, junction, reached)
}

pub spec fn are_lawful(visits: [Visit], puzzle: Puzzle) -> Bool {
  every at, visit in visits {
    (visit.previous is not some(previous) or previous < at)
      and puzzle.allows_crossing(visit.crossing)
      and puzzle.is_prompt(visit.crossing)
      and leads_to(visits, visit.previous, visit.crossing.junction, visit.crossing.reached, puzzle)
  }
}

// The crossings on the way from the door to a visit.
pub fn way_to(visits: [Visit], last: Size, puzzle: Puzzle) -> List<Crossing> {
  proved require last < visits.size and are_lawful(visits, puzzle)
  claim puzzle.allows_way(result)
  claim every crossing in result { puzzle.is_prompt(crossing) }
  claim result[result.size - 1] == visits[last].crossing

  decreases last

  visit = visits[last]
  previous = visit.previous else return [visit.crossing]
  var crossings = way_to(visits, previous, puzzle)
  crossings.push(visit.crossing)
  crossings
}
