// How a home darkens as its residents lose time.
import shading { Rgb, saturate, srgb }
import ../rules/units { minute }

// A home is as dark as it gets once its residents have lost this many minutes between them.
pub const darkest_minutes = 40

const lamplight = srgb(0xd9b79c)
const ember = srgb(0x8c2a52)
const ink = srgb(0x1f0618)

// This goes from 0 for a home that has lost nothing to 1 for the darkest.
pub fn gloom_of(lost: Int) -> F32 { saturate(F32(lost) / F32(darkest_minutes * minute)) }

// The eye is keenest in the dark, so the scale slows down as it nears its end.
pub fn darken(color: Rgb, gloom: F32) -> Rgb {
  (early, late) = (saturate(2 * gloom), saturate(2 * gloom - 1))
  color.mix(ember, early).mix(ink, late * (2 - late))
}

pub fn doorstep_color(gloom: F32) -> Rgb { darken(lamplight, gloom) }
