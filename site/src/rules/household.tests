import ./parade { Lineup }
import ./samples { errand_across, grid, march_south }
import ./units { minute, second }

test "a household adds up its own residents, and tells of the trip that lost most" {
  errands = [
    errand_across(30 * minute, home: 1),
    errand_across(20 * minute, home: 2),
    errand_across(0, stay: 936 * second, home: 1),
  ]

  found = Household(Day(grid(), march_south(Lineup(10)), errands), grid(), 1)
  expect (found.residents, found.lost) == (2, 90_800 + 4 * minute)
  expect (found.worst.walker, found.worst.to, found.worst.leg.choice) == (2, 1, :race_ahead)
  expect found.usual.crossings.map(crossing => crossing.junction) == [4]
}
