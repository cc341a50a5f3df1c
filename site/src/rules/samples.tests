// A town that's small enough to work out by hand, for the tests of the rules.
//
//     0 - 1 - 2
//     |   |   |
//     3 - 4 - 5
//     |   |   |
//     6 - 7 - 8
import ./cell { Cell }
import ./day { Errand }
import ./parade { Lineup, Parade, usual_step_off }
import ./streets { Door, Junction, Link, Street, Streets }
import ./trip { Journey }
import ./units { Time, minute }

// With its crossing, each street is a walk of 100 meters.
pub fn grid(side: Size = 3) -> Streets {
  var all = List<Street>()
  for from in 0..side * side {
    if from % side < side - 1 { all.push(Street { from, to: from + 1, meters: 76 }) }
    if from / side < side - 1 { all.push(Street { from, to: from + side, meters: 76 }) }
  }

  Streets(List.filled_by(side * side, k => Cell { column: k % side, row: k / side }), all)
}

// For streets whose layout doesn't matter.
pub fn in_a_row(junction_count: Size) -> List<Cell> {
  List.filled_by(junction_count, column => Cell { column, row: 0 })
}

pub fn door_between(left: Junction, right: Junction, from_left: Int = 38) -> Door {
  Door {
    left: Link { to: left, meters: from_left },
    right: Link { to: right, meters: 76 - from_left },
  }
}

// A parade down the middle street, through junctions 1, 4 and 7.
pub fn march_south(lineup: Lineup) -> Parade { Parade(grid(), [1, 4, 7], lineup, usual_step_off) }

// An errand across junction 4. Each way usually takes a minute, and reaches it after 22.8 seconds.
pub fn errand_across(departs: Time, stay: Time = 60 * minute, home: Size = 0) -> Errand {
  outward = Journey { from: door_between(3, 4), to: door_between(4, 5), departs, pace: 600 }
  Errand { home, destination: 0, outward, stay }
}
