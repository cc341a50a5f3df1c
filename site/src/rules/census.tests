import ./parade { Lineup }
import ./samples { errand_across, grid, march_south }
import ./units { minute }

// The first walker is home before the parade. The second waits from 1,822.8 seconds to 1,913.6.
fn two_walkers() -> Day {
  errands = [errand_across(0, stay: minute), errand_across(30 * minute, stay: minute, home: 1)]
  Day(grid(), march_south(Lineup(10)), errands)
}

test "a walker goes through each stage in turn" {
  outing = two_walkers().outings[1]
  changes = [1_800_000, 1_822_800, 1_913_600, 1_950_800, 2_010_800, 2_070_800]
  stages: List<Stage> = [
    :yet_to_leave, :walking, :waiting, :walking, :visiting, :walking, :home_again,
  ]
  for k, time in changes {
    expect stage_of(outing, time - 1) == stages[k] and stage_of(outing, time) == stages[k + 1]
  }
}

test "a census counts each stage" {
  expect Census(two_walkers(), 0) == Census { walking: 1, yet_to_leave: 1 }
  expect Census(two_walkers(), minute) == Census { visiting: 1, yet_to_leave: 1 }
  expect Census(two_walkers(), 31 * minute) == Census { waiting: 1, home_again: 1 }
}

test "a loss reaches its own doorstep when the trip is over" {
  expect losses_by_home(two_walkers(), 1_950_799, 3) == [0, 0, 0]
  expect losses_by_home(two_walkers(), 1_950_800, 3) == [0, 90_800, 0]
}

test "a choice is counted when its trip begins" {
  expect trips_by_choice(two_walkers(), 30 * minute - 1) == [2, 0, 0, 0, 0, 0]
  expect trips_by_choice(two_walkers(), 30 * minute) == [2, 1, 0, 0, 0, 0]
}
