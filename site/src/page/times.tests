test "a gap's figure has the change's sign, and its size to a tenth when it's under an hour" (
  seconds: i16,
) {
  figure = signed_hours(Int(seconds) * 1000)
  expect figure.starts_with(if seconds < 0 { "−" } else { "+" })

  hours = figure.replace("−", "-").to_float() else panic("not a number")
  error = (hours * 3600).round().to_int_clamped() - seconds
  expect error.abs() <= if -3600 < seconds < 3600 { 180 } else { 1800 }
}
