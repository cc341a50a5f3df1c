import shading { Vec3 }
import ../looking { on_screen, perceived }
import ../rules/units { second }

fn light_after(lost: Int) -> F32 {
  color = doorstep_color(lost)
  0.2126 * color.r + 0.7152 * color.g + 0.0722 * color.b
}

test "each second that's lost darkens a doorstep, up to 240 minutes" {
  for lost in 0..240 * minute by second { expect light_after(lost + second) < light_after(lost) }
  expect light_after(240 * minute) == light_after(each(241, 500, 100_000) * minute)
}

fn look_after(minutes: Int) -> Vec3 { perceived(on_screen(doorstep_color(minutes * minute))) }

test "each of the legend's marks is plainly darker than the last, and 7 minutes than none" {
  marked = [0, 10, 30, 60, 120, 240].map(look_after)
  for k in 1..marked.size { expect marked[k].x < marked[k - 1].x - 0.08 }
  expect look_after(7).x < look_after(0).x - 0.05
}

test "no loss makes a home look like the street" {
  street = perceived(on_screen(srgb(0x1b1d38)))
  for minutes in 0..=240 {
    expect look_after(minutes).x > street.x + 0.1 and (look_after(minutes) - street).length() > 0.15
  }
}
