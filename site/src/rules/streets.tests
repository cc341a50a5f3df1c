import ./samples { door_between, grid, in_a_row }

test "a distance counts each street and each crossing on the way" {
  expect grid().distance(4, 4) == 0
  expect grid().distance(0, 1) == 100
  expect grid().distance(8, 0) == 400
}

test "a walk between doors leaves and arrives by the nearer ends" {
  (from, to) = (door_between(0, 1, from_left: 70), door_between(2, 5, from_left: 10))
  expect grid().distance_between(from, to) == 6 + 100 + 24 + 10
  expect grid().distance_between(to, from) == 6 + 100 + 24 + 10
}

test "a junction with no streets is out of reach" {
  expect Streets(in_a_row(3), [Street { from: 0, to: 1, meters: 5 }]).distance(0, 2) == out_of_reach
}

test "only neighbors are linked" {
  expect grid().link(4, 1) == Link { to: 1, meters: 76 }
  expect grid().link(4, 0) is none
}

test "a route can't skip a junction, stand still or leave the network" {
  expect grid().has_route([1, 4, 3]) and grid().has_route([8])
  expect not grid().has_route([1, 4, 6]) and not grid().has_route([4, 4])
  expect not grid().has_route([9]) and not grid().has_route([9, 8])
}

test "two short streets beat one long one" {
  triangle =
    [(0, 2, 500), (0, 1, 10), (2, 1, 30)].map(((from, to, meters)) => Street { from, to, meters })
  expect Streets(in_a_row(3), triangle).distance(0, 2) == 24 + 10 + 24 + 30
}
