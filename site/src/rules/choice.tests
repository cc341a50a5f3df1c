import ./parade { Lineup }
import ./samples { grid, march_south }
import ./units { second }

// Junction 1 is closed from 878.4 seconds to 1213.6, but for a gap from 1017.6 to 1074.4. Junction
// 7 is the same, 280 seconds later.
fn name_of(way: [(Junction, Int)]) -> Choice {
  march = march_south(Lineup(2).with_gap_toggled(0))
  crossings =
    way.map(((junction, at)) => Crossing { junction, reached: at * second, entered: at * second })
  name_for(Trip { crossings, arrives: 2000 * second }, second, grid(), march, march.announce(9))
}

test "a detour that crosses the route twice is named for a gap, or else for its closest shave" {
  expect name_of([(7, 1150), (1, 1400)]) == :race_ahead
  expect name_of([(7, 900), (1, 1220)]) == :go_behind
  expect name_of([(1, 1040), (7, 1158)]) == :use_gap
}
