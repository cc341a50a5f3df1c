// Finds the trip that arrives earliest, by an A* search over the times at which barriers are
// reached. Reaching a barrier sooner never gets a walker through it later, so only the earliest
// time at each junction matters.
import ./barriers { Barriers }
import ./streets { Junction, Link, Streets }
import ./trip { Crossing, Journey, Trip }
import ./units { Time, end_of_time }

// A crossing that the search has tried. `previous` is the index of the visit that led to it.
data Visit { crossing: Crossing, previous: Size? }

// A junction that's yet to be tried. No trip through it can arrive before `estimate`.
data Lead { junction: Junction, estimate: Int }

type Search {
  reached: List<Time>,
  came_from: List<Size?>,
  leads: List<Lead> = [],
  visits: List<Visit> = [],
  arrives: Time = end_of_time,
  last_visit: Size? = none,
}

// Returns none if no streets join the two doors.
pub fn quickest(streets: Streets, barriers: Barriers, journey: Journey) -> Trip? {
  var search = Search {
    reached: List.filled(streets.links.size, end_of_time),
    came_from: List.filled(streets.links.size, none),
  }

  for link in [journey.from.left, journey.from.right] {
    search.reach(streets, journey, link.to, journey.after_leaving(link), none)
  }

  while search.take_best_lead() is some(junction) {
    search.cross(streets, barriers, journey, junction)
  }

  Trip { crossings: crossings_to(search.visits, try search.last_visit), arrives: search.arrives }
}

fn Search.reach(
  edit self,
  streets: Streets,
  journey: Journey,
  junction: Junction,
  time: Int,
  visit: Size?,
) {
  if time >= @reached[junction] { return }
  @reached[junction] = time
  @came_from[junction] = visit
  estimate = time + streets.distance_to_door(junction, journey.to) * journey.pace
  @leads.retain(lead => lead.junction != junction)
  @leads.push(Lead { junction, estimate })
}

// Returns none once no lead could beat the best trip so far. There are seldom more than a few dozen
// leads, so a plain list does as well as a heap.
fn Search.take_best_lead(edit self) -> Junction? {
  var best: Size? = none, estimate: Int = @arrives
  for at, lead in @leads {
    if lead.estimate < estimate { (best, estimate) = (at, lead.estimate) }
  }

  @leads.swap_remove(try best).junction
}

fn Search.cross(
  edit self,
  streets: Streets,
  barriers: Barriers,
  journey: Journey,
  junction: Junction,
) {
  reached = @reached[junction]
  entered = barriers.next_open(junction, reached)
  visit = @visits.size
  @visits.push(Visit {
    crossing: Crossing { junction, reached, entered },
    previous: @came_from[junction],
  })

  for link in [journey.to.left, journey.to.right] {
    arrives = journey.after_crossing(entered, link)
    if link.to == junction and arrives < @arrives { (@arrives, @last_visit) = (arrives, visit) }
  }

  for link in streets.links[junction] {
    @reach(streets, journey, link.to, journey.after_crossing(entered, link), visit)
  }
}

fn crossings_to(visits: [Visit], last: Size) -> List<Crossing> {
  visit = visits[last]
  previous = visit.previous else return [visit.crossing]
  var crossings = crossings_to(visits, previous)
  crossings.push(visit.crossing)
  crossings
}
