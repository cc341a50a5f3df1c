import ./parade { Lineup, time_at }
import ./samples { grid, march_south }

test "confetti reaches as far as the front of the parade" {
  var ground = Litter()
  ground.strew(march_south(Lineup(3)), steps_off)
  expect ground.reaches.is_empty()
  ground.strew(march_south(Lineup(3)), time_at(12 + 130))
  expect ground.reach((1, 4)) == 100 and ground.reach((4, 7)) == 30
}

test "it stays when the clock goes back, and when the route changes" {
  var ground = Litter()
  ground.strew(march_south(Lineup(3)), time_at(12 + 130))
  ground.strew(march_south(Lineup(3)), time_at(12 + 110))
  ground.strew(Parade(grid(), [0, 3], Lineup(3)), time_at(999))
  expect ground.reach((4, 7)) == 30 and ground.reach((0, 3)) == 100
}
