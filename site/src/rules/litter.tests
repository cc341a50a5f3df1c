import ./parade { Lineup, usual_step_off }
import ./samples { grid, march_south }

test "confetti reaches as far as the front of the parade" {
  march = march_south(Lineup(3))
  var ground = Litter()
  ground.strew(march, march.steps_off)
  expect ground.reaches.is_empty()
  ground.strew(march, march.time_at(12 + 130))
  expect ground.reach((1, 4)) == 100 and ground.reach((4, 7)) == 30
}

test "it stays when the clock goes back, and when the route changes" {
  march = march_south(Lineup(3))
  var ground = Litter()
  ground.strew(march, march.time_at(12 + 130))
  ground.strew(march, march.time_at(12 + 110))
  ground.strew(Parade(grid(), [0, 3], Lineup(3), usual_step_off), march.time_at(999))
  expect ground.reach((4, 7)) == 30 and ground.reach((0, 3)) == 100
}

test "a later parade lays none until it has stepped off" {
  march = Parade(grid(), [1, 4, 7], Lineup(3), 3_600_000)
  var ground = Litter()
  ground.strew(march, 3_600_000)
  expect ground.reaches.is_empty()
  ground.strew(march, 3_600_000 + (12 + 30) * 1400)
  expect ground.reach((1, 4)) == 30 and ground.reach((4, 7)) == 0
}
