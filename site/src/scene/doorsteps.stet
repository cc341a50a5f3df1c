// The colors of homes. There's one scale of losses for every parade, and one of changes for every
// comparison.
import shading { Rgb, srgb }
import ../rules/comparison { fortune_of }
import ../rules/units { minute }

// The color of a home whose residents have lost this many minutes between them.
pub data Shade { minutes: Int, color: Rgb }

// They darken by equal steps to the eye, so the first minutes get the most room. The hue turns too,
// which helps to tell them apart, and the darkest stays well above the street's asphalt.
pub const shades = [
  Shade { minutes: 0, color: srgb(0xcbbcd2) },
  Shade { minutes: 10, color: srgb(0xce9b7c) },
  Shade { minutes: 30, color: srgb(0xcf6e60) },
  Shade { minutes: 60, color: srgb(0xc13d65) },
  Shade { minutes: 120, color: srgb(0x95257d) },
  Shade { minutes: 240, color: srgb(0x530d96) },
]

pub fn doorstep_color(lost: Int) -> Rgb { color_on(shades, lost) }

pub const neutral = srgb(0xc6c6c8)

// Each starts a clear step from neutral, so that every home that's counted as changed looks it.
const blues = [
  Shade { minutes: 1, color: srgb(0x9dc0ea) },
  Shade { minutes: 10, color: srgb(0x579ff5) },
  Shade { minutes: 60, color: srgb(0x0f52f0) },
]

const oranges = [
  Shade { minutes: 1, color: srgb(0xe3b78a) },
  Shade { minutes: 10, color: srgb(0xee9433) },
  Shade { minutes: 60, color: srgb(0xd44a00) },
]

pub fn change_color(change: Int) -> Rgb {
  match fortune_of(change) {
    :better_off => color_on(blues, -change)
    :worse_off => color_on(oranges, change)
    :about_the_same => neutral
  }
}

fn color_on(scale: [Shade], time: Int) -> Rgb {
  next =
    scale.find_where(shade => time < shade.minutes * minute) else return scale[scale.size - 1].color
  (from, to) = (scale[next - 1], scale[next])
  share = F32(time - from.minutes * minute) / F32((to.minutes - from.minutes) * minute)
  from.color.mix(to.color, share)
}
