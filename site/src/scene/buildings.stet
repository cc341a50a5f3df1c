// Houses, shops and market stalls, seen from above.
import gpu
import graphics { RenderPass }
import shading {
  Quad, Rgb, Rgba, Vec2, abs, fract, mix, random, smoothstep, srgb, transparent, vec2, white,
}
import ../town/terrace { Building, built_share, curb, house_back, house_front, seam }
import ../town/town { Town }
import ./lens { Lens, distance_to_box, paint, shadow_color, shadow_fall }

const step_depth = house_front - curb

const awning_colors = [srgb(0x237a80), srgb(0x3c62a8), srgb(0x3c8068), srgb(0x2f7fa3)]

table Kind | depth: F32               | height: F32 {
  house    | house_back - house_front | 10
  shop     | house_back - house_front | 8
  stall    | 7                        | 4
}

// A roof has its own coordinates, in which x runs along the street and y runs away from it.
data Roof { center: Vec2, inward: Vec2, half_size: Vec2, height: F32, index: u32 }

pub type Roofs { houses: gpu.Buffer<Roof>, shops: gpu.Buffer<Roof> }

pub fn Roofs.new(town: Town) -> Roofs {
  shops = roofs_of(town.shops, :shop) + roofs_of(town.stalls, :stall)
  Roofs { houses: gpu.Buffer.of(roofs_of(town.homes, :house)), shops: gpu.Buffer.of(shops) }
}

fn roofs_of(buildings: [Building], kind: Kind) -> List<Roof> {
  List.filled_by(buildings.size, k => {
    building = buildings[k]
    depth = kind.depth * built_share(k)
    Roof {
      center: building.doorstep + building.inward * ((step_depth + depth) / 2),
      inward: building.inward,
      half_size: vec2(building.width - if kind == :stall { 3 } else { seam }, depth) / 2,
      height: kind.height,
      index: u32(k),
    }
  })
}

// `colors` is by home.
pub fn Roofs.draw(self, edit pass: RenderPass, lens: Lens, colors: [Rgb]) {
  shades = gpu.Buffer.of(colors)
  draw_shadows(edit pass, @houses)
  draw_shadows(edit pass, @shops)
  pass.draw_quads(
    @houses,
    :premultiplied,
    roof => roof.quad(step_depth + lens.pixel),
    (pixel, roof) => roof.house_at(
      roof.local(pixel.position_2d()),
      shades.items()[roof.index],
      lens,
    ),
  )
  pass.draw_quads(
    @shops,
    :premultiplied,
    roof => roof.quad(step_depth + lens.pixel),
    (pixel, roof) => roof.shop_at(roof.local(pixel.position_2d()), lens),
  )
}

fn draw_shadows(edit pass: RenderPass, roofs: gpu.Buffer<Roof>) {
  pass.draw_quads(
    roofs,
    :alpha,
    roof => roof.quad(6),
    (pixel, roof) => {
      (at, fall) = (pixel.position_2d(), shadow_fall * roof.height)
      near = distance_to_box(roof.local(at - fall * 0.3), roof.half_size)
      far = distance_to_box(roof.local(at - fall * 0.7), roof.half_size)
      shadow_color.with_alpha(0.42 * smoothstep(1.2, -0.6, min(near, far)))
    },
  )
}

fn Roof.quad(self, margin: F32) -> Quad {
  reach = @half_size + margin
  Quad { center: @center, across: @inward.perpendicular() * reach.x, down: @inward * reach.y }
}

fn Roof.local(self, place: Vec2) -> Vec2 {
  vec2((place - @center).dot(@inward.perpendicular()), (place - @center).dot(@inward))
}

// A house has no color of its own, so that it can be read against the legend.
fn Roof.house_at(self, at: Vec2, shade: Rgb, lens: Lens) -> Rgba {
  doorstep = distance_to_box(at + vec2(0, @half_size.y + 1), vec2(@half_size.x - 1.8, 1.3)) - 1
  chimney_at = vec2(random(Int(@index)) - 0.5, 0.45) * @half_size
  chimney = distance_to_box(at - chimney_at, vec2(0.7, 0.5))
  tiles = 1 - 0.1 * lens.detail(1.1) * fract(abs(at.y) / 1.1)

  var color = paint(transparent, shade, lens.cover(doorstep))
  color =
    paint(color, shade * @sunlight(at, lens) * tiles, lens.cover(distance_to_box(at, @half_size)))
  paint(color, shade * 0.45, lens.cover(chimney) * lens.detail(2.5))
}

// The ridge runs along the street on most houses, and across it on every third. The two slopes
// differ by much less than a step of the legend.
fn Roof.sunlight(self, at: Vec2, lens: Lens) -> F32 {
  (slope, from_ridge) = if @index % 3 == 0 {
    (@inward.perpendicular(), at.x)
  } else {
    (@inward, at.y)
  }

  1 + slope.dot(shadow_fall) * 0.18 * (2 * lens.cover(from_ridge) - 1)
}

// A shop has a flat roof behind a striped awning. A stall is so shallow that it's all awning.
fn Roof.shop_at(self, at: Vec2, lens: Lens) -> Rgba {
  wall = distance_to_box(at, @half_size)
  pick = random(2 * Int(@index) + 1) * F32(awning_colors.size)
  cloth = awning_colors[pick.to_int_clamped(0, awning_colors.size - 1)]
  top = cloth.mix(white, mix(0.16, 0.03, lens.cover(wall + 0.9)))
  stripe = lens.cover((abs(fract(at.x / 3) - 0.5) - 0.25) * 3)
  awning = distance_to_box(at + vec2(0, @half_size.y - 2), vec2(@half_size.x, 5))

  roof = paint(transparent, top, lens.cover(wall))
  paint(roof, cloth.mix(white, stripe * 0.45), lens.cover(awning))
}
