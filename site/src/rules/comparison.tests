import ./day { Day }
import ./parade { Lineup }
import ./samples { errand_across, grid, march_south }

// Each home has one resident, who waits this many milliseconds for the tail to pass.
fn with_waits(waits: [Int]) -> Evening {
  march = march_south(Lineup(10))
  errands = List.filled_by(waits.size, home => errand_across(1_890_800 - waits[home], home: home))
  found = Evening(Day(grid(), march, errands), march, waits.size)
  expect found.losses == waits
  found
}

test "a whole minute makes a home better or worse off, and a millisecond less doesn't" {
  found =
    Comparison(with_waits([0, 1, 89_999, 90_000]), with_waits([60_000, 60_000, 30_000, 30_000]))
  expect found.changes == [-60_000, -59_999, 59_999, 60_000]
  expect (found.better_off, found.worse_off, found.about_the_same) == (1, 1, 2)
  expect (found.most_helped, found.most_hurt) == (some(0), some(3))
}

test "no home is most helped or hurt while all are about the same, or there are none" {
  for (shown, pinned) in [([0, 59_999], [59_999, 0]), ([5, 5], [5, 5])] {
    found = Comparison(with_waits(shown), with_waits(pinned))
    expect found.most_helped is none and found.most_hurt is none and found.about_the_same == 2
  }

  expect Comparison(with_waits([]), with_waits([])).most_hurt is none
}

test "ties go to the first home, so a swap exchanges the most helped and the most hurt" {
  (one, other) = (with_waits([0, 70_000, 0, 80_000, 0]), with_waits([0, 0, 90_000, 10_000, 90_000]))
  (there, back) = (Comparison(one, other), Comparison(other, one))
  expect (there.most_hurt, there.most_helped) == (some(1), some(2))
  expect (back.most_hurt, back.most_helped) == (some(2), some(1))
}
