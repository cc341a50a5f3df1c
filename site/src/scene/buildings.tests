// `along` and `back` run from -1 to 1 across the roof as it's drawn.
fn tap(town: Town, roof: Roof, along: F32, back: F32) -> Size? {
  outline = roof.quad(0)
  town.home_near(outline.center + outline.across * along + outline.down * back)
}

test "a tap on the back of a corner house picks that house" {
  town = Town()
  roofs = roofs_of(town.homes, :house, house_colors)
  expect tap(town, roofs[3], 0, 0.9) == 3
}
