// Everyone's errand, planned around one parade. The closures are all announced beforehand, so the
// whole day is known before it starts.
import ./barriers { Barriers }
import ./choice { Choice, Setting }
import ./parade { Parade }
import ./puzzle { Puzzle }
import ./search
import ./streets { Streets }
import ./trip { Journey, Trip }
import ./units { Time }
import ./usual { distance_gives_usual_arrival, is_usual_arrival, no_trip_is_shorter }

// A walker goes from one building to another, stays for a while and comes home.
pub data Errand { home: Size, destination: Size, outward: Journey, stay: Time }

fn Errand.homeward(self, arrived: Time) -> Journey {
  claim result.from == @outward.to and result.to == @outward.from
  claim result.departs - arrived == @stay and result.pace == @outward.pace

  Journey { from: @outward.to, to: @outward.from, departs: arrived + @stay, pace: @outward.pace }
}

// `lost` is how much longer the trip took than it would have with no parade.
pub data Leg { journey: Journey, trip: Trip, lost: Time, choice: Choice }

pub data Outing { errand: Errand, there: Leg, back: Leg }

pub fn Outing.lost(self) -> Int { @there.lost + @back.lost }

// The day `ends` when the parade is over and the last walker is home.
pub type Day { pub readonly outings: List<Outing>, pub readonly ends: Time, closed: Barriers }
  claim every outing in @outings { outing.is_in_order() and outing.back.trip.arrives <= @ends }

spec fn Outing.is_in_order(self) -> Bool {
  @there.trip.is_after(@there.journey.departs)
    and @there.trip.arrives <= @back.journey.departs
    and @back.trip.is_after(@back.journey.departs)
}

// Whether a leg is the quickest that the closures allow, never lingers at an open barrier, and
// never meets a band in a junction.
spec fn Leg.keeps_the_rules(self, network: Streets, march: Parade, closed: Barriers) -> Bool {
  if not puzzle.fits(network, closed, @journey) { return false }
  posed = Puzzle { network, closed, journey: @journey }
  posed.is_solved_by(@trip) and every crossing in @trip.crossings {
    posed.is_prompt(crossing) and march.lets_across(crossing.junction, crossing.entered)
  }
}

// Whether a leg's loss is its delay against a day with no parade, and covers all of its waiting.
pub spec fn Leg.is_charged_fairly(self, network: Streets) -> Bool {
  is_usual_arrival(@trip.arrives - @lost, network, @journey) and @lost >= @trip.waited()
}

spec fn Leg.is_well_named(self, network: Streets, march: Parade, closed: Barriers) -> Bool {
  @choice.suits(@trip, @lost, Setting { journey: @journey, network, march, closed })
}

spec fn Outing.runs(
  self,
  errand: Errand,
  network: Streets,
  march: Parade,
  closed: Barriers,
) -> Bool {
  @errand == errand
    and @there.journey == errand.outward
    and @back.journey == errand.homeward(@there.trip.arrives)
    and @there.keeps_the_rules(network, march, closed)
    and @back.keeps_the_rules(network, march, closed)
    and @there.is_charged_fairly(network)
    and @back.is_charged_fairly(network)
    and @there.is_well_named(network, march, closed)
    and @back.is_well_named(network, march, closed)
}

pub fn Day.new(network: Streets, march: Parade, errands: [Errand]) -> Day {
  claim terminates
  claim result.outings.size == errands.size and march.is_guarded_by(result.closed)
  claim every k in 0..errands.size {
    result.outings[k].runs(errands[k], network, march, result.closed)
  }

  // The clock stops at the day's end, so that mustn't cut the parade short, or drag on.
  claim result.ends >= march.ends()
  claim result.ends == march.ends()
    or any it in result.outings { it.back.trip.arrives == result.ends }

  closed = march.announce(network.links.size)
  var outings = List<Outing>(), ends = march.ends()
  for errand in errands {
    outing = plan_outing(network, march, closed, errand)
    ends = max(ends, outing.back.trip.arrives)
    outings.push(outing)
  }

  Day { outings, ends, closed }
}

fn plan_outing(network: Streets, march: Parade, closed: Barriers, errand: Errand) -> Outing {
  proved require march.is_guarded_by(closed)
  claim result.runs(errand, network, march, closed)
  claim result.is_in_order()

  there = plan_leg(network, march, closed, errand.outward)
  back = plan_leg(network, march, closed, errand.homeward(there.trip.arrives))
  Outing { errand, there, back }
}

fn plan_leg(network: Streets, march: Parade, closed: Barriers, journey: Journey) -> Leg {
  proved require march.is_guarded_by(closed)
  claim result.journey == journey and result.keeps_the_rules(network, march, closed)
  claim result.is_charged_fairly(network) and result.is_well_named(network, march, closed)
  claim result.trip.is_after(journey.departs)

  posed = Puzzle { network, closed, journey }
  found = search.quickest(posed) else panic("no streets join these doors")
  proof puzzle.times_run_forward(found, posed)
  proof no_trip_is_shorter(found, posed)
  proof distance_gives_usual_arrival(network, journey)
  usual_time = network.distance_between(journey.from, journey.to) * journey.pace
  lost = found.arrives - journey.departs - usual_time
  made = choice.name_for(found, lost, Setting { journey, network, march, closed })
  Leg { journey, trip: found, lost, choice: made }
}

pub fn Day.lost(self) -> Int {
  claim result == @outings.sum(outing => outing.there.lost + outing.back.lost)

  @outings.sum(outing => outing.lost())
}
