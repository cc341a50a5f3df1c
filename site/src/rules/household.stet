// What the day costs one home, and the story of its worst trip.
import ./barriers { Barriers }
import ./census { losses_by_home, lost_by }
import ./day { Day, Leg }
import ./puzzle { Puzzle }
import ./search
import ./streets { Streets }
import ./trip { Journey, Trip }
import ./units { Time }
import ./usual { is_usual_arrival }

// One walker's trip between two buildings.
pub data Story { walker: Size, from: Size, to: Size, leg: Leg }

// Whether this is one of the day's trips, by someone who lives in this home.
spec fn Story.is_true_of(self, home: Size, today: Day) -> Bool {
  outing = today.outings.get(@walker) else return false
  is_there = @leg == outing.there and @from == home and @to == outing.errand.destination
  is_back = @leg == outing.back and @from == outing.errand.destination and @to == home
  outing.errand.home == home and (is_there or is_back)
}

spec fn tell_of(stories: [Story], leg: Leg) -> Bool {
  any story in stories { story.leg == leg }
}

// `usual` is how the worst trip would have gone with no parade.
pub data Household { home: Size, residents: Size, lost: Int, worst: Story, usual: Trip }

pub fn Household.new(today: Day, network: Streets, home: Size) -> Household {
  claim result.home == home
  claim result.residents == today.outings.count(outing => outing.errand.home == home)
  claim result.lost == today.outings.sum(it => if it.errand.home == home {
    it.there.lost + it.back.lost
  } else {
    0
  })

  claim result.worst.is_true_of(home, today)
  claim every outing in today.outings {
    if outing.errand.home == home {
      max(outing.there.lost, outing.back.lost) <= result.worst.leg.lost
    }
  }

  // The trip that's dotted in beside the worst one is sooner by just what that one lost.
  spec leg = result.worst.leg
  claim if leg.is_charged_fairly(network) { result.usual.arrives == leg.trip.arrives - leg.lost }

  var stories = List<Story>()
  for walker, outing in today.outings {
    invariant every story in stories { story.is_true_of(home, today) }
    invariant every done in today.outings[..walker] {
      if done.errand.home == home { tell_of(stories, done.there) and tell_of(stories, done.back) }
    }

    if outing.errand.home != home { continue }
    destination = outing.errand.destination
    stories.push(Story { walker, from: home, to: destination, leg: outing.there })
    stories.push(Story { walker, from: destination, to: home, leg: outing.back })
  }

  worst = stories.max_by(story => story.leg.lost) else panic("nobody lives there")
  Household {
    home,
    residents: stories.size / 2,
    lost: stories.sum(story => story.leg.lost),
    usual: usual_trip(network, worst.leg.journey),
    worst,
  }
}

// Once the day is over, a doorstep has been charged with just what its card says.
pub proof fn card_agrees_with_doorstep(
  today: Day,
  network: Streets,
  home: Size,
  home_count: Size,
  now: Time,
) {
  require home < home_count and now >= today.ends
  claim if Household(today, network, home) returns card
      and losses_by_home(today, now, home_count) returns doorsteps {
    card.lost == doorsteps[home]
  }

  sum_same(
    today.outings,
    it => if it.errand.home == home { it.there.lost + it.back.lost } else { 0 },
    it => if it.errand.home == home { lost_by(it, now) } else { 0 },
  )
}

pub fn usual_trip(network: Streets, journey: Journey) -> Trip {
  claim every time: Int {
    if is_usual_arrival(time, network, journey) { result.arrives == time }
  }

  closed = Barriers { closures: List.filled(network.links.size, []) }
  search.quickest(Puzzle { network, closed, journey }) else panic("no streets join these doors")
}
