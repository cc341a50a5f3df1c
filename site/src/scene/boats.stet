// A few boats with lanterns, which circle the island to see the parade. They're only scenery.
import math { tau }
import shading { Vec2, direction, mix, random, srgb, vec2 }
import ./lens { shadow_color, shadow_fall }
import ./marks { Mark, dot }

const boat_count = 9
const wake_color = srgb(0x6fa9bd)
const hull_color = srgb(0xcfc6d8)
const deck_color = srgb(0x7a5560)
const lantern_color = srgb(0xffd75e)

pub fn afloat(seconds: F32) -> List<Mark> {
  var marks = List<Mark>()
  for boat in 0..boat_count {
    marks.append(wake(boat, seconds))
    marks.append(hull(position(boat, seconds), position(boat, seconds - 1)))
  }

  marks
}

// Each has an oval of its own, and every other one goes the opposite way.
fn position(boat: Int, seconds: F32) -> Vec2 {
  speed = mix(0.007, 0.012, random(boat)) * if boat % 2 == 0 { 1 } else { -1 }
  angle = F32(boat) * tau * 0.382 + 0.6 + seconds * speed
  direction(angle) * (vec2(905, 665) + F32(boat) * 11)
}

fn wake(boat: Int, seconds: F32) -> List<Mark> {
  List.filled_by(
    14,
    age => dot(
      position(boat, seconds - F32(age) * 0.5 - 1),
      3 + F32(age) * 0.5,
      wake_color.with_alpha(0.07 * (1 - F32(age) / 14)),
    ),
  )
}

fn hull(at: Vec2, before: Vec2) -> List<Mark> {
  heading = (at - before).normalize_or_zero()
  (bow, stern, shade) = (at + heading * 5, at - heading * 7, shadow_fall * 4)
  [
    Mark { from: stern + shade, to: bow + shade, radius: 4.6, color: shadow_color.with_alpha(0.5) },
    Mark { from: bow, to: bow + heading * 4.5, radius: 2.4, color: hull_color.opaque() },
    Mark { from: stern, to: bow, radius: 4.4, color: hull_color.opaque() },
    Mark { from: stern, to: bow, radius: 3, color: deck_color.opaque() },
    dot(at, 2, lantern_color.opaque()),
  ]
}
