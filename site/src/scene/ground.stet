// The water, the land and the streets.
import gpu
import graphics { RenderPass }
import shading { Quad, Rgb, Vec2, noise, sin, smoothstep, srgb, vec2 }
import ../town/chart { Ground }
import ../town/terrace { curb, house_front }
import ../town/town { Block, Town }
import ./lens { Lens, distance_to_line, shadow_fall }

const deep_water = srgb(0x14304f)
const shallows = srgb(0x245c78)
const foam = srgb(0x4f8ba1)
const quay_shadow = srgb(0x112640)
const pavement = srgb(0x4d4a6e)
pub const asphalt = srgb(0x1b1d38)

table color_of(ground: Ground) -> Rgb {
  :water  => deep_water
  :houses => srgb(0x3d5560)
  :shops  => srgb(0x4d4a6e)
  :market => srgb(0x37324f)
  :park   => srgb(0x35615c)
}

data Strip { from: Vec2, to: Vec2 }
data Plot { quad: Quad, color: Rgb }

pub type Island { strips: gpu.Buffer<Strip>, plots: gpu.Buffer<Plot> }

pub fn Island.new(town: Town) -> Island {
  strips =
    town.roads.map(road => Strip { from: town.junctions[road.from], to: town.junctions[road.to] })
  Island { strips: gpu.Buffer.of(strips), plots: gpu.Buffer.of(town.blocks.map(plot_of)) }
}

// A block isn't quite a parallelogram, but the streets hide the difference.
fn plot_of(block: Block) -> Plot {
  center = block.place(0.5, 0.5)
  quad = Quad {
    center,
    across: block.place(1.06, 0.5) - center,
    down: block.place(0.5, 1.06) - center,
  }

  Plot { quad, color: color_of(block.ground) }
}

pub fn Island.draw(self, edit pass: RenderPass, lens: Lens) {
  pass.fill(pixel => water_at(pixel.position_2d(), lens))
  @draw_strips(edit pass, shallows, radius: 28, blur: 70, opacity: 0.25)
  @draw_strips(edit pass, foam, radius: 18 + sin(lens.seconds * 0.8), blur: 3, opacity: 0.8)
  @draw_strips(edit pass, quay_shadow, radius: house_front, blur: 2, shift: shadow_fall * 8)
  pass.draw_quads(
    @plots,
    :alpha,
    plot => plot.quad,
    (pixel, plot) => (plot.color * (0.92 + 0.16 * noise(pixel.position_2d() * 0.09))).opaque(),
  )
  @draw_strips(edit pass, pavement, radius: house_front + 0.5, blur: lens.pixel)
  @draw_strips(edit pass, asphalt, radius: curb, blur: lens.pixel)
}

// Paints a band along every street. Narrower bands over wider ones make the shore and the curbs.
fn Island.draw_strips(
  self,
  edit pass: RenderPass,
  color: Rgb,
  radius: F32,
  blur: F32,
  opacity: F32 = 1,
  shift: Vec2 = Vec2.zero(),
) {
  pass.draw_quads(
    @strips,
    :alpha,
    strip => Quad.stroke(strip.from + shift, strip.to + shift, radius + blur / 2),
    (pixel, strip) => {
      distance = distance_to_line(pixel.position_2d() - shift, strip.from, strip.to)
      color.with_alpha(opacity * smoothstep(blur / 2, -blur / 2, distance - radius))
    },
  )
}

fn water_at(at: Vec2, lens: Lens) -> Rgb {
  swell = noise(at * 0.004 + vec2(lens.seconds * 0.02, 0))
  crest = sin(at.y * 0.3 + sin(at.x * 0.16 + lens.seconds * 0.7) * 0.7 + swell * 9)
  patch = noise(at * vec2(0.02, 0.05) + vec2(lens.seconds * 0.08, 7))
  deep_water
    .mix(shallows, swell * 0.25)
    .mix(foam, smoothstep(0.9, 1, crest) * smoothstep(0.62, 0.85, patch) * 0.4)
}
