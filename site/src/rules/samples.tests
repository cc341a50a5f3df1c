// A town that's small enough to work out by hand, for the tests of the rules.
//
//     0 - 1 - 2
//     |   |   |
//     3 - 4 - 5
//     |   |   |
//     6 - 7 - 8
import ./streets { Door, Junction, Link, Street, Streets }

// With its crossing, each street is a walk of 100 meters.
pub fn grid(side: Size = 3) -> Streets {
  var all = List<Street>()
  for from in 0..side * side {
    if from % side < side - 1 { all.push(Street { from, to: from + 1, meters: 76 }) }
    if from / side < side - 1 { all.push(Street { from, to: from + side, meters: 76 }) }
  }

  Streets(side * side, all)
}

pub fn door_between(left: Junction, right: Junction, from_left: Int = 38) -> Door {
  Door {
    left: Link { to: left, meters: from_left },
    right: Link { to: right, meters: 76 - from_left },
  }
}
