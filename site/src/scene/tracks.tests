import ../helpers/parades { scribble }
import ../rules/parade { Lineup, usual_step_off }
import ../rules/samples { errand_across, grid, march_south }
import ../rules/units { minute }
import ../town/town { Town }

fn track_of(walker: Size, planned: Tracks) -> List<Waypoint> {
  (first, end) = (Int(planned.starts[walker]), Int(planned.starts[walker + 1]))
  List.filled_by(end - first, k => waypoint(planned.words, first + k))
}

test "a track reads back as the places, times and choices of its walker's day" {
  march = march_south(Lineup(10))
  errands = [errand_across(0), errand_across(30 * minute, stay: minute, home: 5)]
  track = track_of(1, Tracks(Day(grid(), march, errands), march, 9))
  expect track.map(it => it.place) == [9 + 5, 4, 9, 4, 9 + 5]
  expect track.map(it => it.reached) == [0, 1_822_800, 1_950_800, 2_033_600, 2_070_800]
  expect track.map(it => it.left) == [1_800_000, 1_913_600, 2_010_800, 2_033_600, 2_070_800]
  expect track.map(it => Choice.all[it.choice])
    == [:unhindered, :wait, :wait, :unhindered, :unhindered]
}

test "a walk is beside the parade on its streets alone, whichever way it goes" {
  march = Parade(grid(), [3, 4, 7], Lineup(1), usual_step_off)
  track = track_of(0, Tracks(Day(grid(), march, [errand_across(0)]), march, 9))
  expect track.map(it => it.is_beside_parade) == [false, true, false, false, true]
}

test "the index has just the streets that the parade uses" (strokes: List<u16>) {
  set_time_limit(4m)
  island = Town()
  march = Parade(island.streets, scribble(island, strokes), Lineup(1), usual_step_off)
  index = RouteIndex(march, island.junctions.size)
  for from, links in island.streets.links {
    for link in links {
      expect index.uses_street(from, link.to) == march.uses_street(from, link.to)
    }
  }
}
