// The parades that several tests put on.
import ../rules/cell { Cell }
import ../rules/census { losses_by_home }
import ../rules/day { Day }
import ../rules/parade { Lineup, Parade, usual_step_off }
import ../rules/sketch { Sketch }
import ../rules/streets { Junction }
import ../rules/units { Time }
import ../town/ready_made { ReadyMade }
import ../town/residents
import ../town/town { Town }

// The four figures of the evening in brief.
pub const high_street: List<Text> = ["343", "1,236", "66", "8:15"]
pub const high_street_at_7_45: List<Text> = ["285", "1,002", "59", "8:45"]
pub const grand_circle: List<Text> = ["855", "3,706", "183", "8:27"]
pub const circle_with_a_gap: List<Text> = ["549", "2,179", "95", "8:29"]
pub const unknown: List<Text> = ["…", "…", "…", "…"]

pub fn parade_of(island: Town, ready_made: ReadyMade, steps_off: Time = usual_step_off) -> Parade {
  Parade(island.streets, ready_made.route(island), ready_made.lineup(), steps_off)
}

// The day that all forty thousand have around this parade.
pub fn day_of(island: Town, march: Parade) -> Day {
  Day(island.streets, march, residents.errands(island))
}

pub fn losses_under(island: Town, ready_made: ReadyMade, time: Time) -> List<Int> {
  losses_by_home(day_of(island, parade_of(island, ready_made)), time, island.homes.size)
}

// Corners of the chart, as columns and rows.
pub const spiral_turns: List<(Int, Int)> = [
  (2, 3), (12, 3), (12, 11), (4, 11), (4, 5), (9, 5), (9, 9), (5, 9),
]

// The longest route that can be drawn, wound up so that it shuts people in.
pub fn spiral(island: Town, lineup: Lineup, steps_off: Time = usual_step_off) -> Parade {
  var route = Sketch()
  for (column, row) in spiral_turns {
    route.reach_for(island.streets, island.junction_at(Cell { column, row }))
  }

  expect route.is_full()
  Parade(island.streets, route.junctions, lineup, steps_off)
}

// A route of at least one street, which is led to the junction that each number picks.
pub fn scribble(island: Town, strokes: [u16]) -> List<Junction> {
  var route = Sketch()
  for target in [100, 101] + strokes.map(stroke => Int(stroke) % island.junctions.size) {
    route.reach_for(island.streets, target)
  }

  route.junctions
}
