import shading { Vec3 }
import ../helpers/looking { on_screen, perceived }
import ../rules/units { second }

fn light_after(lost: Int) -> F32 {
  color = doorstep_color(lost)
  0.2126 * color.r + 0.7152 * color.g + 0.0722 * color.b
}

test "each second that's lost darkens a doorstep, up to 240 minutes" {
  for lost in 0..240 * minute by second { expect light_after(lost + second) < light_after(lost) }
  expect light_after(240 * minute) == light_after(each(241, 500, 100_000) * minute)
}

fn look_after(minutes: Int) -> Vec3 { perceived(on_screen(doorstep_color(minutes * minute))) }

test "each of the legend's marks is plainly darker than the last, and 7 minutes than none" {
  marked = [0, 10, 30, 60, 120, 240].map(look_after)
  for k in 1..marked.size { expect marked[k].x < marked[k - 1].x - 0.08 }
  expect look_after(7).x < look_after(0).x - 0.05
}

test "no loss makes a home look like the street" {
  street = perceived(on_screen(srgb(0x1b1d38)))
  for minutes in 0..=240 {
    expect look_after(minutes).x > street.x + 0.1 and (look_after(minutes) - street).length() > 0.15
  }
}

fn look_of_change(change: Int) -> Vec3 { perceived(on_screen(change_color(change))) }

fn strength_of(change: Int) -> F32 { (look_of_change(change) - look_of_change(0)).length() }

test "a change of under a minute is gray, and one of a minute plainly isn't" {
  sign = each(-1, 1)
  expect look_of_change(0).y.abs() < 0.01 and look_of_change(0).z.abs() < 0.01
  expect change_color(sign * (minute - 1)) == change_color(0)
  expect strength_of(sign * minute) > 0.06
}

test "a change grows stronger with each minute up to 60, and no further" {
  sign = each(-1, 1)
  for minutes in 0..60 {
    expect strength_of(sign * (minutes + 1) * minute) > strength_of(sign * minutes * minute)
  }

  expect strength_of(sign * 60 * minute) > strength_of(sign * 10 * minute) + 0.1
  expect change_color(sign * 60 * minute) == change_color(sign * each(61, 10_000) * minute)
}

// Oklab's z runs from blue to yellow, which people who confuse red with green can still see.
test "better off is always blue, and worse off always orange" {
  for minutes in 1..=60 {
    (better, worse) = (look_of_change(-minutes * minute), look_of_change(minutes * minute))
    expect better.z < -0.06 and better.y.abs() < -better.z / 2
    expect worse.z > 0.06 and worse.y > 0
  }
}
