import ./parade { Lineup }
import ./samples { errand_across, grid, march_south }
import ./units { second }

// Racing ahead costs 4 minutes. Junction 4 opens again at 1913.6 seconds, and a walker who starts
// home at 1830.8 reaches it a minute before that.
fn with_wait_on_the_way_home(extra: Int) -> Evening {
  march = march_south(Lineup(10))
  errand = errand_across(996 * second, stay: 534_800 - extra, home: 1)
  Evening(Day(grid(), march, [errand]), march, 3)
}

test "someone counts as delayed once their two trips together lose over five minutes" {
  (exactly, over) = (with_wait_on_the_way_home(0), with_wait_on_the_way_home(1))
  expect (exactly.losses, exactly.lost, exactly.delayed) == ([0, 300_000, 0], 300_000, 0)
  expect (over.losses, over.lost, over.delayed) == ([0, 300_001, 0], 300_001, 1)
}

test "of two homes that tie for worst, the first is chosen" {
  march = march_south(Lineup(10))
  errands = [errand_across(996 * second, home: 2), errand_across(996 * second, home: 1)]
  expect Evening(Day(grid(), march, errands), march, 3).worst_home() == 1
  expect Evening(Day(grid(), march, []), march, 3).worst_home() == 0
}
