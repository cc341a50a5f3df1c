fn light_after(minutes: Int) -> F32 {
  color = doorstep_color(gloom_of(minutes * minute))
  color.r + color.g + color.b
}

test "each minute that's lost darkens a doorstep, up to the end of the scale" {
  for minutes in 0..40 { expect light_after(minutes + 1) < light_after(minutes) }
  expect light_after(40) == light_after(500)
}
