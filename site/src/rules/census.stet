// Accounts for everyone at one moment of the day, and for the time that they've lost so far.
import ./choice { Choice }
import ./day { Day, Leg, Outing }
import ./units { Time }

pub type Stage = yet_to_leave | walking | waiting | visiting | home_again

pub fn stage_of(outing: Outing, now: Time) -> Stage {
  if now < outing.there.journey.departs { return :yet_to_leave }
  if now >= outing.back.trip.arrives { return :home_again }
  if now < outing.there.trip.arrives { return stage_on(outing.there, now) }
  if now < outing.back.journey.departs { :visiting } else { stage_on(outing.back, now) }
}

fn stage_on(leg: Leg, now: Time) -> Stage {
  is_held = leg.trip.crossings.any(crossing => crossing.reached <= now < crossing.entered)
  if is_held { :waiting } else { :walking }
}

spec fn is_under_way(leg: Leg, now: Time) -> Bool { leg.journey.departs <= now < leg.trip.arrives }

// Whether the walker has reached some junction, and has yet to enter it.
spec fn is_at_a_barrier(outing: Outing, now: Time) -> Bool {
  (any crossing in outing.there.trip.crossings { crossing.reached <= now < crossing.entered })
    or any crossing in outing.back.trip.crossings { crossing.reached <= now < crossing.entered }
}

spec fn is_walking(outing: Outing, now: Time) -> Bool {
  (is_under_way(outing.there, now) or is_under_way(outing.back, now))
    and not is_at_a_barrier(outing, now)
}

pub data Census {
  yet_to_leave: Int = 0,
  walking: Int = 0,
  waiting: Int = 0,
  visiting: Int = 0,
  home_again: Int = 0,
}

pub fn Census.new(today: Day, now: Time) -> Census {
  spec out_or_back = result.walking + result.waiting + result.visiting + result.home_again
  claim out_or_back == today.outings.count(outing => outing.there.journey.departs <= now)
  claim result.yet_to_leave + out_or_back == today.outings.size
  claim if now >= today.ends { result.home_again == today.outings.size }
  claim result.walking == today.outings.count(outing => is_walking(outing, now))
  claim result.waiting == today.outings.count(outing => is_at_a_barrier(outing, now))
  claim result.visiting
    == today.outings.count(it => it.there.trip.arrives <= now < it.back.journey.departs)
  claim result.home_again == today.outings.count(outing => outing.back.trip.arrives <= now)

  var census = Census {}
  for outing in today.outings {
    match stage_of(outing, now) {
      :yet_to_leave => census.yet_to_leave += 1
      :walking => census.walking += 1
      :waiting => census.waiting += 1
      :visiting => census.visiting += 1
      :home_again => census.home_again += 1
    }
  }

  census
}

// Time counts as lost once the trip that lost it is over.
fn lost_so_far(leg: Leg, now: Time) -> Time {
  if leg.trip.arrives <= now { leg.lost } else { 0 }
}

pub fn lost_by(outing: Outing, now: Time) -> Int {
  claim result
    == [outing.there, outing.back].filter(leg => leg.trip.arrives <= now).sum(leg => leg.lost)

  lost_so_far(outing.there, now) + lost_so_far(outing.back, now)
}

// The milliseconds that each home's residents have lost between them.
pub fn losses_by_home(today: Day, now: Time, home_count: Size) -> List<Int> {
  claim result.size == home_count
  claim every home in 0..home_count {
    result[home]
      == today.outings.sum(it => if it.errand.home == home { lost_by(it, now) } else { 0 })
  }

  claim result.sum() == today.outings.sum(outing => lost_by(outing, now))
  claim if now >= today.ends { result.sum() == today.lost() }

  var losses = List.filled(home_count, 0)
  for outing in today.outings { losses[outing.errand.home] += lost_by(outing, now) }
  losses
}

// How many of the trips that have begun made each choice, in the order of `Choice.all`.
pub fn trips_by_choice(today: Day, now: Time) -> List<Int> {
  claim result.size == Choice.all.size
  claim every made: Choice {
    result[Int(made)]
      == today.outings.count(it => it.there.choice == made and it.there.journey.departs <= now)
        + today.outings.count(it => it.back.choice == made and it.back.journey.departs <= now)
  }

  claim if now >= today.ends { result.sum() == 2 * today.outings.size }

  var trips = List.filled(Choice.all.size, 0)
  for outing in today.outings {
    if outing.there.journey.departs <= now { trips[Int(outing.there.choice)] += 1 }
    if outing.back.journey.departs <= now { trips[Int(outing.back.choice)] += 1 }
  }

  trips
}
