// Confetti, in the air at the front of the parade and on the ground behind it.
import gpu
import graphics { RenderPass }
import math { tau }
import shading {
  Quad, Rgb, Rgba, Vec2, direction, floor, fract, mix, random, sin, smoothstep, srgb, transparent,
  vec2,
}
import ../rules/litter { Litter }
import ../town/town { Town }
import ./course { Course, lane }
import ./lens { Lens, distance_to_box, distance_to_line, paint }
import ./marks { Mark }

const papers = [
  srgb(0xff5d7a), srgb(0xffc24d), srgb(0xfff1e0), srgb(0xff5fc0), srgb(0xa08cff), srgb(0x6fe3d8),
]

// No fleck lands further than this from the middle of the street.
const spread = 15.0

// The ground is divided into squares of this size, and each may have one fleck in it.
const square = 3.2

const airborne_count = 260
const seconds_aloft = 2.6

fn paper(seed: Int) -> Rgb {
  papers[(random(seed) * F32(papers.size)).to_int_clamped(0, papers.size - 1)]
}

data Drift { from: Vec2, to: Vec2 }

pub fn draw_fallen(edit pass: RenderPass, town: Town, ground: Litter, lens: Lens, opacity: F32) {
  var drifts = List<Drift>()
  for (start, end), reach in ground.reaches {
    from = town.junctions[start]
    drifts.push(Drift {
      from,
      to: from + (town.junctions[end] - from).normalize_or_zero() * F32(reach),
    })
  }

  pass.draw_quads(
    gpu.Buffer.of(drifts),
    :premultiplied,
    drift => Quad.stroke(drift.from, drift.to, spread),
    (pixel, drift) => drift.color_at(pixel.position_2d(), lens) * opacity,
  )
}

// Three grids of squares, each turned its own way, hide one another's rows.
fn Drift.color_at(self, place: Vec2, lens: Lens) -> Rgba {
  var color = transparent
  for layer in 0..3 {
    fleck = @fleck_at(place, layer, lens)
    color = paint(color, fleck.rgb(), fleck.a)
  }

  color
}

// A fleck depends only on its square, so it's in the same place whichever parade dropped it.
fn Drift.fleck_at(self, place: Vec2, layer: Int, lens: Lens) -> Rgba {
  angle = F32(layer) * 0.55 + 0.3
  cell = (place.rotate(direction(angle)) / square).map(floor)
  seed = 5 * (layer + 3 * (cell.x + cell.y * 2048).to_int_clamped(-9_000_000, 9_000_000))
  middle =
    ((cell + vec2(random(seed), random(seed + 1)) * 0.5 + 0.25) * square).rotate(direction(-angle))

  off_center = distance_to_line(middle, @from, @to)
  density =
    0.75 * smoothstep(lane + 2, 3, off_center) + 0.25 * smoothstep(spread - 1, lane, off_center)
  if random(seed + 2) >= density { return transparent }

  edge =
    distance_to_box((place - middle).rotate(direction(random(seed + 3) * tau)), vec2(0.5, 0.28))
  paper(seed + 4).with_alpha(lens.cover(edge) * lens.faintness(1.5) * 0.85)
}

// The leading float throws up a plume for as long as it's on the route.
pub fn airborne(route: Course, marched: F32, lens: Lens) -> List<Mark> {
  strength = smoothstep(0, 20, min(marched, route.meters() - marched))
  if strength == 0 { return [] }

  front = route.pose(marched - lane)
  List.filled_by(airborne_count, k => {
    age = fract(lens.seconds / seconds_aloft + random(4 * k))
    thrown =
      direction(random(4 * k + 1) * tau + age) * (mix(6, 42, random(4 * k + 2)) * age * (2 - age))
    at = front.at + (thrown - front.heading * (age * 22)) * strength
    size = 0.3 + 0.4 * lens.pixel
    flutter = direction(age * 14 + F32(k)) * (size * sin(age * 23 + F32(k)))

    // A fleck only shows once it's clear of the float, which the plume would otherwise hide.
    opacity = strength * smoothstep(7, 13, (at - front.at).length()) * smoothstep(1, 0.6, age)
    color = paper(4 * k + 3).with_alpha(opacity)
    Mark { from: at - flutter, to: at + flutter, radius: size, color }
  })
}
