// How a home darkens as its residents lose time. There's one scale for every parade.
import shading { Rgb, srgb }
import ../rules/units { minute }

// The color of a home whose residents have lost this many minutes between them.
pub data Shade { minutes: Int, color: Rgb }

// They darken by equal steps to the eye, so the first minutes get the most room. The hue turns too,
// which helps to tell them apart, and the darkest stays well above the street's asphalt.
pub const shades = [
  Shade { minutes: 0, color: srgb(0xcbbcd2) },
  Shade { minutes: 10, color: srgb(0xce9b7c) },
  Shade { minutes: 30, color: srgb(0xcf6e60) },
  Shade { minutes: 60, color: srgb(0xc13d65) },
  Shade { minutes: 120, color: srgb(0x95257d) },
  Shade { minutes: 240, color: srgb(0x530d96) },
]

pub fn doorstep_color(lost: Int) -> Rgb {
  next = shades.find_where(shade => lost < shade.minutes * minute)
    else return shades[shades.size - 1].color
  (from, to) = (shades[next - 1], shades[next])
  share = F32(lost - from.minutes * minute) / F32((to.minutes - from.minutes) * minute)
  from.color.mix(to.color, share)
}
