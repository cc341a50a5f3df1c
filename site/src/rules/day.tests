import ./parade { Lineup, usual_step_off }
import ./samples { door_between, errand_across, grid, in_a_row, march_south }
import ./streets { Street }
import ./units { minute, second }

// The parade closes junction 1 at 878.4 seconds, 4 at 1018.4 and 7 at 1158.4. Each stays closed for
// 55.2 seconds, and 84 more for each band.
fn leg_there(march: Parade, departs_in_seconds: Int) -> Leg {
  Day(grid(), march, [errand_across(departs_in_seconds * second)]).outings[0].there
}

test "a walker who is across before the barriers fall loses nothing" {
  leg = leg_there(march_south(Lineup(10)), 995)
  expect (leg.choice, leg.lost) == (:unhindered, 0)
}

test "a walker who just misses the barriers races ahead" {
  leg = leg_there(march_south(Lineup(10)), 996)
  expect (leg.choice, leg.lost) == (:race_ahead, 4 * minute)
}

test "a walker who meets the tail waits for it" {
  leg = leg_there(march_south(Lineup(10)), 1800)
  expect (leg.choice, leg.lost) == (:wait, 1_913_600 - 1_822_800)
}

test "a walker goes behind where the tail has already passed" {
  leg = leg_there(Parade(grid(), [1, 0, 3, 6, 7, 4], Lineup(3), usual_step_off), 1560)
  expect (leg.choice, leg.lost) == (:go_behind, 4 * minute)
}

test "a walker makes for a gap" {
  leg = leg_there(march_south(Lineup(10).with_gap_toggled(0)), 1195)
  expect (leg.choice, leg.lost) == (:use_gap, 4 * minute)
}

test "going around the finish is racing ahead, and around the start is going behind" {
  expect leg_there(Parade(grid(), [1, 4], Lineup(10), usual_step_off), 1200).choice == :race_ahead
  expect leg_there(Parade(grid(), [4, 7], Lineup(10), usual_step_off), 1200).choice == :go_behind
}

test "a walker who only moves one street over has neither raced ahead nor gone behind" {
  // Both doors are just west of the route, and far from its ends. The usual way is 17, 24, 31.
  march = Parade(grid(7), [3, 10, 17, 24, 31, 38, 45], Lineup(10), usual_step_off)
  (from, to) = (door_between(16, 17, from_left: 70), door_between(30, 31, from_left: 70))
  journey = Journey { from, to, departs: 26 * minute, pace: 600 }
  leg = plan_leg(grid(7), march, march.announce(49), journey)
  expect leg.trip.crossings.map(crossing => crossing.junction) == [16, 23, 30]
  expect leg.choice == :keep_aside
}

test "a walker who is held up stays as long, and so starts home later" {
  outing =
    Day(grid(), march_south(Lineup(10)), [errand_across(30 * minute, stay: minute)]).outings[0]
  expect outing.back.trip.arrives == 33 * minute + outing.there.lost
  expect outing.back.journey.to == outing.there.journey.from
}

test "the day ends with the parade or the last walker, whichever is later" {
  march = march_south(Lineup(1))
  expect Day(grid(), march, []).ends == march.ends()
  expect Day(grid(), march, [errand_across(0)]).ends == 62 * minute
}

test "with no parade, not even the longest walk that there's time for loses anything" {
  lengths: List<Int> = [76, 800_000, 800_000, 76]
  highway = Streets(
    in_a_row(5),
    List.filled_by(4, from => Street { from, to: from + 1, meters: lengths[from] }),
  )
  journey = Journey { from: door_between(0, 1), to: door_between(3, 4), departs: 0, pace: 600 }
  march = Parade(highway, [], Lineup(1), usual_step_off)
  expect plan_leg(highway, march, march.announce(5), journey).lost == 0
}
