test "forty thousand residents are shared evenly among the homes, and each leaves their street" {
  town = Town()
  all = errands(town)
  expect all.size == 40_000

  var households = List.filled(town.homes.size, 0)
  for errand in all {
    households[errand.home] += 1
    (from, to) = (errand.outward.from, errand.outward.to)
    expect from == town.homes[errand.home].door
    expect Set.of([from.left.to, from.right.to, to.left.to, to.right.to]).size > 2
  }

  smallest = 40_000 / town.homes.size
  expect households.all(size => smallest <= size <= smallest + 1)
}
