// The bands. Each is a float with a spinning canopy, and then ranks of players on a colored ribbon,
// which makes the parade read as a wall from far away.
import gpu
import graphics { RenderPass }
import shading { Quad, Rgb, Rgba, Vec2, abs, saturate, sin, smoothstep, srgb, transparent, white }
import ../rules/parade { Lineup, band_meters }
import ./course { Course, lane }
import ./lens { Lens, paint, shadow_color, shadow_fall }
import ./marks { Mark, dot }

const uniforms = [srgb(0xf2352f), srgb(0xff7a1f), srgb(0xf5308c)]
const brass = srgb(0xffd75e)

const rank_spacing = 3.0
const float_radius = 9.5
const glow_reach = 75.0

pub fn uniform_of(band: Size) -> Rgb { uniforms[band % uniforms.size] }

data Canopy { at: Vec2, radius: F32, color: Rgb, turn: F32 }

pub type Bands {
  pub readonly ribbons: List<Mark> = [],
  players: List<Mark> = [],
  canopies: List<Canopy> = [],
}

pub fn Bands.new(route: Course, lineup: Lineup, marched: F32) -> Bands {
  var bands = Bands {}
  for band in 0..lineup.band_count() {
    bands.add_band(route, marched - F32(lineup.offset(band)), uniform_of(band))
  }

  bands
}

// Things grow as they enter the first junction, and shrink away at the far side of the last.
fn presence(route: Course, meters: F32) -> F32 {
  saturate(min(meters, route.meters() - meters) / 10)
}

fn Bands.add_band(edit self, route: Course, front: F32, color: Rgb) {
  rank_count = ((F32(band_meters) - 2 * lane) / rank_spacing).to_int_clamped() + 1
  for rank in 0..rank_count {
    meters = front - lane - F32(rank) * rank_spacing
    size = presence(route, meters)
    if size == 0 { continue }
    @ribbons.push(dot(route.pose(meters).at, lane * size, color.opaque()))
    if rank > 3 { @add_rank(route, meters, rank, size) }
  }

  meters = front - float_radius
  radius = float_radius * presence(route, meters)
  if radius > 0 {
    @canopies.push(Canopy { at: route.pose(meters).at, radius, color, turn: meters * 0.07 })
  }
}

// Every third rank is drums, and the others are brass.
fn Bands.add_rank(edit self, route: Course, meters: F32, rank: Int, size: F32) {
  pose = route.pose(meters)
  sway = sin(meters * 0.3) * 0.4
  for file in 0..4 {
    at = pose.at + pose.heading.perpendicular() * (((F32(file) - 1.5) * 2.5 + sway) * size)
    instrument = if rank % 3 == 0 { white * 0.8 } else { brass }
    @players.push(dot(at + shadow_fall, 0.85 * size, shadow_color.with_alpha(0.4)))
    @players.push(dot(at + pose.heading * 0.9, 0.45 * size, instrument.opaque()))
    @players.push(dot(at, 0.62 * size, white.opaque()))
  }
}

// The floats light up the streets around them.
pub fn Bands.draw_glow(self, edit pass: RenderPass) {
  pass.draw_quads(
    gpu.Buffer.of(@canopies),
    :add,
    canopy => Quad.square(canopy.at, glow_reach),
    (pixel, canopy) => {
      nearness = smoothstep(glow_reach, 0, (pixel.position_2d() - canopy.at).length())
      canopy.color.mix(brass, 0.25)
        .with_alpha(nearness.powi(3) * 0.2 * canopy.radius / float_radius)
    },
  )
}

pub fn Bands.draw(self, edit pass: RenderPass, lens: Lens) {
  marks.draw(edit pass, @ribbons + @players, lens)
  pass.draw_quads(
    gpu.Buffer.of(@canopies),
    :premultiplied,
    canopy => Quad.square(canopy.at, canopy.radius + 5),
    (pixel, canopy) => canopy.color_at(pixel.position_2d() - canopy.at, lens),
  )
}

fn Canopy.color_at(self, at: Vec2, lens: Lens) -> Rgba {
  panel = sin((at.y.atan2(at.x + 0.0001) + @turn) * 6)
  cloth = @color.mix(white, lens.cover(panel * at.length() / 6))
  light = 0.92 - at.dot(shadow_fall) * 0.04

  var color = paint(
    transparent,
    shadow_color,
    0.5 * smoothstep(1, -1, (at - shadow_fall * 5).length() - @radius),
  )
  color =
    paint(color, cloth * light, lens.cover(at.length() - @radius * (0.92 + 0.08 * abs(panel))))
  paint(color, brass, lens.cover(at.length() - @radius * 0.25))
}
