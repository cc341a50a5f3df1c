test "each ready-made parade follows the streets, and never comes back to a junction" {
  built = Town()
  route = ReadyMade.all[each(0..ReadyMade.all.size)].route(built)
  expect Set.of(route).size == route.size > 15
  for k in 1..route.size {
    expect built.streets.link(route[k - 1], route[k]) is not none
  }
}
