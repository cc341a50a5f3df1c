// Finds the trip that arrives earliest, by an A* search over the times at which barriers are
// reached. Reaching a barrier sooner never gets a walker through it later, so only the earliest
// time at each junction matters.
import ./earliest { Earliest, cannot_be_beaten }
import ./puzzle { Puzzle }
import ./streets { Junction }
import ./trip { Crossing, Trip }
import ./units { end_of_time }
import ./visits { Visit, are_lawful, leads_to, way_to }

// A junction that's yet to be tried. No trip through it can arrive before `estimate`.
data Lead { junction: Junction, estimate: Int }

// `came_from` and `last_visit` are the visits that gave the times in `best`.
type Search {
  best: Earliest,
  came_from: List<Size?>,
  last_visit: Size? = none,
  visits: List<Visit> = [],
  leads: List<Lead> = [],
}

// Returns none if no streets join the two doors.
pub fn quickest(puzzle: Puzzle) -> Trip? {
  claim if result is some(found) { puzzle.is_solved_by(found) }
  claim if result is some(found) {
    every crossing in found.crossings { puzzle.is_prompt(crossing) }
  }

  claim if result is none {
    every other: Trip {
      if puzzle.allows(other) { other.arrives == end_of_time }
    }
  }

  var search = Search {
    best: Earliest {
      reached: List.filled(puzzle.network.links.size, end_of_time),
      arrives: end_of_time,
    },
    came_from: List.filled(puzzle.network.links.size, none),
  }

  journey = puzzle.journey
  (left, right) = (journey.from.left, journey.from.right)
  search.reach(left.to, journey.after_leaving(left), none, puzzle)
  search.reach(right.to, journey.after_leaving(right), none, puzzle)

  while search.best_lead() is some(lead) {
    invariant search.is_sound(puzzle) and search.best.has_left_door(puzzle.journey)
    invariant every junction: Junction { search.remembers(junction, puzzle) }
    decreases search.work_left()

    search.follow(lead, puzzle)
  }

  prove search.best.is_settled(puzzle)
  prove every other: Trip {
    if puzzle.allows(other) { search.best.arrives <= other.arrives }
  } by {
    cannot_be_beaten(search.best, other, puzzle)
  }

  crossings = way_to(search.visits, try search.last_visit, puzzle)
  Trip { crossings, arrives: search.best.arrives }
}

// Every time that the search has noted is one that a walker could really make.
spec fn Search.is_sound(self, puzzle: Puzzle) -> Bool {
  count = puzzle.network.links.size
  @best.reached.size == count
    and @came_from.size == count
    and are_lawful(@visits, puzzle)
    and (every junction in 0..count {
      @best.reached[junction] == end_of_time
        or leads_to(@visits, @came_from[junction], junction, @best.reached[junction], puzzle)
    })
    and (every lead in @leads {
      lead.junction < count
        and @best.reached[lead.junction] < end_of_time
        and lead.estimate == puzzle.estimate(lead.junction, @best.reached[lead.junction])
    })
    and match @last_visit {
      none => @best.arrives == end_of_time
      some(last) => last < @visits.size and puzzle.ends_with(@visits[last].crossing, @best.arrives)
    }
}

// A junction that has been reached is either tried or still to be tried.
spec fn Search.remembers(self, junction: Junction, puzzle: Puzzle) -> Bool {
  junction >= @best.reached.size
    or @best.reached[junction] == end_of_time
    or (any lead in @leads { lead.junction == junction })
    or @best.has_tried(junction, puzzle)
}

// The search ends, since a lead is only added when some junction's time gets earlier.
spec fn Search.work_left(self) -> Int { @best.reached.sum(time => Int(time)) + @leads.size }

// Returns none once no lead could beat the best trip so far. There are seldom more than a few dozen
// leads, so a plain list does as well as a heap.
fn Search.best_lead(self) -> Size? {
  claim match result {
    none => every lead in @leads { lead.estimate >= @best.arrives }
    some(at) => at < @leads.size
  }

  var found: Size? = none, soonest: Int = @best.arrives
  for at, lead in @leads {
    invariant if found is some(best) {
      best < at
    } else {
      soonest == @best.arrives and every passed in @leads[..at] { passed.estimate >= soonest }
    }

    if lead.estimate < soonest { (found, soonest) = (at, lead.estimate) }
  }

  found
}

// Notes that a walker can be at a junction's barrier at this time, unless they could be sooner.
fn Search.reach(edit self, junction: Junction, time: Int, visit: Size?, puzzle: Puzzle) {
  proved require @is_sound(puzzle) and junction < puzzle.network.links.size
  proved require leads_to(@visits, visit, junction, time, puzzle)
  claim @is_sound(puzzle) and @visits == old @visits and @best.arrives == old @best.arrives
  claim @work_left() <= (old self).work_left()
  claim every other in 0..puzzle.network.links.size {
    @best.reached[other]
      == if other == junction {
        min(time, (old @best).reached[other])
      } else {
        (old @best).reached[other]
      }
  }

  claim every other: Junction {
    if (old self).remembers(other, puzzle) { @remembers(other, puzzle) }
  }

  if time >= @best.reached[junction] { return }
  @best.reached[junction] = time
  @came_from[junction] = visit
  @leads.retain(lead => lead.junction != junction)
  @leads.push(Lead { junction, estimate: puzzle.estimate(junction, time) })
}

// Crosses a lead's junction as soon as it's open, and looks down each street beyond.
fn Search.follow(edit self, lead: Size, puzzle: Puzzle) {
  proved require @is_sound(puzzle) and lead < @leads.size and @best.has_left_door(puzzle.journey)
  proved require every junction: Junction { @remembers(junction, puzzle) }
  claim @is_sound(puzzle) and @best.has_left_door(puzzle.journey)
  claim every junction: Junction { @remembers(junction, puzzle) }
  claim @work_left() < (old self).work_left()

  journey = puzzle.journey
  junction = @leads.swap_remove(lead).junction
  reached = @best.reached[junction]
  entered = puzzle.closed.next_open(junction, reached)
  visit = @visits.size
  @visits.push(Visit {
    crossing: Crossing { junction, reached, entered },
    previous: @came_from[junction],
  })

  for link in [journey.to.left, journey.to.right] {
    arrives = journey.after_crossing(entered, link)
    if link.to == junction and arrives < @best.arrives {
      (@best.arrives, @last_visit) = (arrives, visit)
    }
  }

  spec arrives_now = @best.arrives
  for at, link in puzzle.network.links[junction] {
    invariant @is_sound(puzzle) and @best.has_left_door(puzzle.journey)
    invariant @best.reached[junction] == reached and @best.arrives == arrives_now
    invariant every other: Junction { other == junction or @remembers(other, puzzle) }
    invariant every done in puzzle.network.links[junction][..at] {
      @best.reached[done.to] <= journey.after_crossing(entered, done)
    }

    @reach(link.to, journey.after_crossing(entered, link), visit, puzzle)
  }
}
