// The heavy work. A Planner stays in a worker, and the page asks it questions.
import ../rules/day { Day, Errand }
import ../rules/parade { Parade }
import ../rules/units { Time }
import ../scene/tracks { Tracks }
import ../town/residents
import ../town/town { Town }

// How the whole day will go with this parade.
pub data Forecast { march: Parade, tracks: Tracks, ends: Time, lost: Int }

pub type Planner { town: Town, errands: List<Errand>, today: Day? = none }

pub fn Planner.new() -> Planner {
  island = Town()
  Planner { errands: residents.errands(island), town: island }
}

pub fn Planner.plan(edit self, march: Parade) -> Forecast {
  today = Day(@town.streets, march, @errands)
  forecast = Forecast {
    march,
    tracks: Tracks(today, march, @town.junctions.size),
    ends: today.ends,
    lost: today.lost(),
  }

  @today = today
  forecast
}
