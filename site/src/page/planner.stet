// The heavy work. A Planner stays in a worker, and the page asks it questions.
import ../rules/census { Census, losses_by_home, trips_by_choice }
import ../rules/choice { Choice }
import ../rules/day { Day, Errand }
import ../rules/evening { Evening }
import ../rules/household { Household }
import ../rules/parade { Parade }
import ../rules/units { Time }
import ../scene/tracks { Tracks }
import ../town/residents
import ../town/town { Town }

// How the whole day will go with this parade.
pub data Forecast { march: Parade, tracks: Tracks, ends: Time, evening: Evening }

// How things stand at one moment. `losses` is by home, and `trips` is by choice.
pub data Report { time: Time, census: Census, losses: List<Int>, trips: List<Int> }

pub fn Report.before_the_day(island: Town) -> Report {
  Report {
    time: 0,
    census: Census { yet_to_leave: residents.population },
    losses: List.filled(island.homes.size, 0),
    trips: List.filled(Choice.all.size, 0),
  }
}

pub type Planner { town: Town, errands: List<Errand>, today: Day? = none }

pub fn Planner.new() -> Planner {
  island = Town()
  Planner { errands: residents.errands(island), town: island }
}

pub fn Planner.plan(edit self, march: Parade) -> Forecast {
  today = Day(@town.streets, march, @errands)
  forecast = Forecast {
    march,
    tracks: Tracks(today, march, @town.junctions.size),
    ends: today.ends,
    evening: Evening(today, march, @town.homes.size),
  }

  @today = today
  forecast
}

pub fn Planner.lost_to(self, march: Parade) -> Int { Day(@town.streets, march, @errands).lost() }

// This leaves the day that's on show as it is.
pub fn Planner.evening_with(self, march: Parade) -> Evening {
  Evening(Day(@town.streets, march, @errands), march, @town.homes.size)
}

pub fn Planner.visit(self, home: Size?) -> Household? {
  Household(try @today, @town.streets, try home)
}

pub fn Planner.report(self, time: Time) -> Report {
  today = @today else return Report.before_the_day(@town)
  Report {
    time,
    census: Census(today, time),
    losses: losses_by_home(today, time, @town.homes.size),
    trips: trips_by_choice(today, time),
  }
}
