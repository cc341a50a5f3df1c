// The announced closures: when the barriers of each junction come down, and when they lift.
import ./streets { Junction }
import ./units { Time }

// The barriers are down at `from`, and up again at `until`. They fall ahead of the parade, so for
// one that steps off as the day begins, `from` is negative.
pub data Closure { from: Int, until: Time }

// Each junction has a list of closures, which may overlap and come in any order.
pub data Barriers { closures: List<List<Closure>> }

pub fn are_lifted(closures: [Closure], time: Int) -> Bool {
  closures.all(closure => time < closure.from or closure.until <= time)
}

pub spec fn Barriers.never_fall(self) -> Bool {
  every closures in @closures { closures.is_empty() }
}

pub fn Barriers.is_open(self, junction: Junction, time: Int) -> Bool {
  are_lifted(@closures[junction], time)
}

// The first moment at which a walker who reaches the junction at `time` may enter it.
pub fn Barriers.next_open(self, junction: Junction, time: Time) -> Time {
  claim result >= time and @is_open(junction, result)
  claim every sooner in time..result { not @is_open(junction, sooner) }

  var open = time
  while @closure_at(junction, open) is some(closure) { open = closure.until }
  open
}

fn Barriers.closure_at(self, junction: Junction, time: Time) -> Closure? {
  @closures[junction].first_where(closure => closure.from <= time < closure.until)
}
