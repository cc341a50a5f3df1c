import ./samples { grid, in_a_row }
import ./streets { Street }
import ./units { second }

fn down_the_middle(lineup: Lineup) -> Barriers {
  Parade(grid(), [1, 4, 7], lineup, usual_step_off).announce(9)
}

test "a junction closes in time to clear, and opens as the last band leaves" {
  barriers = down_the_middle(Lineup(2))

  // Junction 4 is 100 m along, and 120 m of bands have to pass through its 24 m.
  arrives = 15 * minute + 140 * second
  expect barriers.is_open(4, arrives - 21_601)
  expect barriers.next_open(4, arrives - 21_600) == arrives + 201_600
}

test "each stop is a crossing and a street beyond the last, whichever way the street was given" {
  uneven = Streets(in_a_row(3), [
    Street { from: 0, to: 1, meters: 50 },
    Street { from: 0, to: 2, meters: 7 },
  ])
  expect Parade(uneven, [2, 0, 1], Lineup(1), usual_step_off).stops
      .map(stop => (Int(stop.junction), Int(stop.begins)))
    == [(2, 0), (0, 31), (1, 105)]
}

test "junctions off the route never close" {
  barriers = down_the_middle(Lineup(18))
  expect [0, 2, 3, 5, 6, 8].all(junction => barriers.closures[junction].is_empty())
}

test "a gap opens the junction for nearly a minute" {
  barriers = down_the_middle(Lineup(3).with_gap_toggled(0))
  opens = barriers.next_open(1, 15 * minute)
  expect opens == 15 * minute + 117_600
  expect barriers.is_open(1, opens + 56_799) and not barriers.is_open(1, opens + 56_800)
}

test "a lineup's length counts its bands and its gaps" {
  lineup = Lineup(4).with_gap_toggled(1)
  expect [0, 1, 2, 3].map(band => lineup.offset(band)) == [0, 60, 200, 260]
  expect lineup.meters() == 320
  expect lineup.with_gap_toggled(1) == Lineup(4)
}

test "changing the length keeps the gaps that still have a band behind them" {
  lineup = Lineup { gaps: [true, false, true] }
  expect lineup.with_band_count(5).gaps == [true, false, true, false]
  expect lineup.with_band_count(3).gaps == [true, false]
  expect lineup.with_band_count(1).meters() == 60
}

test "the parade ends when its last junction opens for good" {
  parade = Parade(grid(), [1, 4, 7], Lineup(3).with_gap_toggled(1), usual_step_off)
  expect parade.announce(9).closures[7].map(closure => closure.until).max() == parade.ends()
}

test "each crossing closes and reopens as much earlier or later as the parade steps off" (
  lineup: Lineup,
) {
  change = (each(0..=12) * 5 - 15) * minute
  moved = Parade(grid(), [1, 4, 7], lineup, 15 * minute + change).announce(9)
  expect moved.closures == down_the_middle(lineup).closures.map(closures => {
    closures.map(it => Closure { from: it.from + change, until: it.until + change })
  })
}

test "a parade that steps off as the day begins has its first junction closed already" {
  barriers = Parade(grid(), [1, 4, 7], Lineup(1), 0).announce(9)
  expect barriers.closures[1] == [Closure { from: -21_600, until: 117_600 }]
  expect barriers.next_open(1, 0) == 117_600
}
