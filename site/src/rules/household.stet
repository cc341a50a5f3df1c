// What the day costs one home, and the story of its worst trip.
import ./barriers { Barriers }
import ./day { Day, Leg }
import ./puzzle { Puzzle }
import ./search
import ./streets { Streets }
import ./trip { Journey, Trip }

// One walker's trip between two buildings.
pub data Story { walker: Size, from: Size, to: Size, leg: Leg }

// `usual` is how the worst trip would have gone with no parade.
pub data Household { home: Size, residents: Size, lost: Int, worst: Story, usual: Trip }

pub fn Household.new(today: Day, network: Streets, home: Size) -> Household {
  var stories = List<Story>()
  for walker, outing in today.outings {
    if outing.errand.home != home { continue }
    destination = outing.errand.destination
    stories.push(Story { walker, from: home, to: destination, leg: outing.there })
    stories.push(Story { walker, from: destination, to: home, leg: outing.back })
  }

  worst = stories.max_by(story => story.leg.lost) else panic("nobody lives there")
  Household {
    home,
    residents: stories.size / 2,
    lost: stories.sum(story => story.leg.lost),
    usual: usual_trip(network, worst.leg.journey),
    worst,
  }
}

pub fn usual_trip(network: Streets, journey: Journey) -> Trip {
  closed = Barriers { closures: List.filled(network.links.size, []) }
  search.quickest(Puzzle { network, closed, journey }) else panic("no streets join these doors")
}
