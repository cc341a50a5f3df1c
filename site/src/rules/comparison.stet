// Whom one plan helps and hurts, against another.
import ./evening { Evening, first_greatest, is_first_greatest }
import ./units { minute }

pub type Fortune = better_off | worse_off | about_the_same

// `change` is how many more milliseconds a home loses.
pub fn fortune_of(change: Int) -> Fortune {
  if change <= -minute {
    :better_off
  } else if change >= minute {
    :worse_off
  } else {
    :about_the_same
  }
}

// `changes` is by home.
pub data Comparison {
  changes: List<Int>,
  better_off: Size,
  worse_off: Size,
  about_the_same: Size,
  most_helped: Size?,
  most_hurt: Size?,
}

pub fn Comparison.new(shown: Evening, pinned: Evening) -> Comparison {
  require shown.losses.size == pinned.losses.size
  claim result.changes.size == shown.losses.size
  claim every home, change in result.changes { change == shown.losses[home] - pinned.losses[home] }
  claim result.changes.sum() == shown.lost - pinned.lost
  claim result.better_off == result.changes.count(change => change <= -60_000)
  claim result.worse_off == result.changes.count(change => change >= 60_000)
  claim result.better_off + result.worse_off + result.about_the_same == shown.losses.size

  claim (result.most_helped is none) == (result.better_off == 0)
  claim (result.most_hurt is none) == (result.worse_off == 0)
  claim if result.most_hurt is some(home) { is_first_greatest(home, result.changes) }
  claim if result.most_helped is some(home) {
    is_first_greatest(home, result.changes.map(change => -change))
  }

  // Nobody is sent to see a gain at a home that has none, or a harm at one that isn't harmed.
  claim if result.most_helped is some(home) { shown.losses[home] < pinned.losses[home] }
  claim if result.most_hurt is some(home) { shown.losses[home] > pinned.losses[home] }

  changes = List.filled_by(shown.losses.size, home => shown.losses[home] - pinned.losses[home])
  better_off = changes.count(change => fortune_of(change) == :better_off)
  worse_off = changes.count(change => fortune_of(change) == :worse_off)
  Comparison {
    changes,
    better_off,
    worse_off,
    about_the_same: changes.count(change => fortune_of(change) == :about_the_same),
    most_helped: if better_off > 0 { first_greatest(changes.map(change => -change)) } else { none },
    most_hurt: if worse_off > 0 { first_greatest(changes) } else { none },
  }
}
