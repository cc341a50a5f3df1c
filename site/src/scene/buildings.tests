// `along` and `back` run from -1 to 1 across the roof as it's drawn.
fn Roof.place(self, along: F32, back: F32) -> Vec2 {
  outline = @quad(0)
  outline.center + outline.across * along + outline.down * back
}

test "a tap on the back of a corner house picks that house" {
  town = Town()
  roofs = roofs_of(town.homes, :house)
  expect town.home_near(roofs[3].place(0, 0.9)) == 3
}

fn Roof.covers(self, place: Vec2) -> Bool { distance_to_box(@local(place), @half_size) <= 0 }

test "a tap anywhere on a roof picks a house that's drawn there, and one at sea picks none" {
  set_time_limit(4m)
  town = Town()
  roofs = roofs_of(town.homes, :house)
  for roof in roofs {
    for (along, back) in [(-0.9, -0.9), (0.9, -0.9), (0.0, 0.0), (-0.9, 0.9), (0.9, 0.9)] {
      place = roof.place(F32(along), F32(back))
      expect town.home_near(place).map(home => roofs[home].covers(place)) == true
    }
  }

  expect town.home_near(vec2(-800, -520)) is none
}
