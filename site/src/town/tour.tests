test "each outline follows the streets, and never comes back to a junction" {
  built = Town()
  route = Outline.all[each(0..Outline.all.size)].route(built)
  expect Set.of(route).size == route.size > 15
  for k in 1..route.size {
    expect built.streets.link(route[k - 1], route[k]) is not none
  }
}
