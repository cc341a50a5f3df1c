// Confetti, in the air at the front of the parade and on the ground behind it.
import gpu
import graphics { RenderPass }
import math { tau }
import shading {
  Quad, Rgb, Rgba, Vec2, direction, floor, fract, mix, random, sin, smoothstep, srgb, vec2,
}
import ../rules/litter { Litter }
import ../town/town { Town }
import ./course { Course, lane }
import ./lens { Lens, distance_to_box, distance_to_line }
import ./marks { Mark }

const papers = [
  srgb(0xff5d7a), srgb(0xffc24d), srgb(0xfff1e0), srgb(0xff5fc0), srgb(0xff8a3d), srgb(0x6fe3d8),
]

// No fleck lands further than this from the middle of the street.
const spread = 13.0

// The ground is divided into squares of this size, and each may have one fleck in it.
const square = 1.3

const airborne_count = 260
const seconds_aloft = 2.6

fn paper(seed: Int) -> Rgb {
  papers[(random(seed) * F32(papers.size)).to_int_clamped(0, papers.size - 1)]
}

data Drift { from: Vec2, to: Vec2 }

pub fn draw_fallen(edit pass: RenderPass, town: Town, ground: Litter, lens: Lens, opacity: F32) {
  var drifts = List<Drift>()
  for (start, end), reach in ground.reaches {
    from = town.junctions[start]
    drifts.push(Drift {
      from,
      to: from + (town.junctions[end] - from).normalize_or_zero() * F32(reach),
    })
  }

  pass.draw_quads(
    gpu.Buffer.of(drifts),
    :premultiplied,
    drift => Quad.stroke(drift.from, drift.to, spread),
    (pixel, drift) => drift.color_at(pixel.position_2d(), lens) * opacity,
  )
}

// A fleck depends only on its square, so it's in the same place whichever parade dropped it.
fn Drift.color_at(self, place: Vec2, lens: Lens) -> Rgba {
  cell = (place / square).map(floor)
  seed = 5 * (cell.x + cell.y * 2048).to_int_clamped(-9_000_000, 9_000_000)
  middle = (cell + vec2(random(seed), random(seed + 1)) * 0.3 + 0.35) * square
  off_center = distance_to_line(middle, @from, @to)
  density =
    0.8 * smoothstep(lane + 1.5, 2, off_center) + 0.15 * smoothstep(spread, lane, off_center)

  fleck =
    distance_to_box((place - middle).rotate(direction(random(seed + 2) * tau)), vec2(0.4, 0.22))
  cover = mix(0.5, lens.cover(fleck), lens.detail(2 * square))
  paper(seed + 3).opaque() * if random(seed + 4) < density { cover } else { 0 }
}

// The leading float throws up a plume for as long as it's on the route.
pub fn airborne(route: Course, marched: F32, lens: Lens) -> List<Mark> {
  strength = smoothstep(0, 20, min(marched, route.meters() - marched))
  if strength == 0 { return [] }

  front = route.pose(marched - lane)
  List.filled_by(airborne_count, k => {
    age = fract(lens.seconds / seconds_aloft + random(4 * k))
    thrown =
      direction(random(4 * k + 1) * tau + age) * (mix(6, 42, random(4 * k + 2)) * age * (2 - age))
    at = front.at + (thrown - front.heading * (age * 22)) * strength
    size = 0.3 + 0.4 * lens.pixel
    flutter = direction(age * 14 + F32(k)) * (size * sin(age * 23 + F32(k)))
    color = paper(4 * k + 3).with_alpha(strength * smoothstep(1, 0.6, age))
    Mark { from: at - flutter, to: at + flutter, radius: size, color }
  })
}
