// A walk from one door to another.
import ./streets { Door, Junction, Link, crossing_meters }
import ./units { Pace, Time }

// What a walker wants to do.
pub data Journey { from: Door, to: Door, departs: Time, pace: Pace }

// A walker reaches a junction's barrier, waits there until `entered`, and then crosses.
pub data Crossing { junction: Junction, reached: Time, entered: Time }

// How they do it.
pub data Trip { crossings: List<Crossing>, arrives: Time }

// When the walker gets to the end of this way from their door.
pub fn Journey.after_leaving(self, link: Link) -> Int { @departs + link.meters * @pace }

// When a walker who enters a junction at this time has crossed it, and walked a link beyond.
pub fn Journey.after_crossing(self, entered: Time, link: Link) -> Int {
  entered + (crossing_meters + link.meters) * @pace
}

// Whether all of the trip's waits fall between this time and its arrival.
pub spec fn Trip.is_after(self, departs: Time) -> Bool {
  departs <= @arrives
    and every crossing in @crossings { departs <= crossing.reached <= crossing.entered <= @arrives }
}

pub fn Trip.waited(self) -> Int {
  @crossings.sum(crossing => crossing.entered - crossing.reached)
}
