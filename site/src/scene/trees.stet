// Trees, in the parks and the back gardens.
import gpu
import graphics { RenderPass }
import shading {
  Quad, Rgb, Rgba, Vec2, mix, noise, random, sin, smoothstep, srgb, transparent, vec2,
}
import ../town/chart { Ground }
import ../town/town { Town }
import ./lens { Lens, paint, shadow_color, shadow_fall }

const dark_leaves = srgb(0x2f665f)
const light_leaves = srgb(0x518a6a)

data Tree { at: Vec2, radius: F32, color: Rgb }

pub type Trees { all: gpu.Buffer<Tree> }

// How many trees a block has, and what share of its width they're spread over.
table planting(ground: Ground) -> (Int, F32) {
  :park             => (22, 0.6)
  :houses           => (3, 0.22)
  :shops or :market => (1, 0)
  :water            => (0, 0)
}

pub fn Trees.new(town: Town) -> Trees {
  var all = List<Tree>()
  for block in town.blocks {
    (count, spread) = planting(block.ground)
    for _ in 0..count {
      seed = 4 * all.size
      spot = (vec2(random(seed), random(seed + 1)) - 0.5) * spread + 0.5
      all.push(Tree {
        at: block.place(spot.x, spot.y),
        radius: mix(3.5, 7, random(seed + 2)),
        color: dark_leaves.mix(light_leaves, random(seed + 3)),
      })
    }
  }

  Trees { all: gpu.Buffer.of(all) }
}

pub fn Trees.draw(self, edit pass: RenderPass, lens: Lens) {
  pass.draw_quads(
    @all,
    :premultiplied,
    tree => Quad.square(tree.at, tree.radius + 5),
    (pixel, tree) => tree.color_at(pixel.position_2d(), lens),
  )
}

fn Tree.color_at(self, place: Vec2, lens: Lens) -> Rgba {
  at = place - @at + vec2(sin(lens.seconds * 1.3 + @at.x * 0.05) * 0.25, 0)
  clumps = noise(at * 0.6 + @at)
  shadow = smoothstep(1, -1, (at - shadow_fall * 6).length() - @radius)
  light = 0.85 - at.dot(shadow_fall) / @radius * 0.6 + clumps * 0.3
  crown = lens.cover(at.length() - @radius + (clumps - 0.5) * 1.4)
  paint(paint(transparent, shadow_color, shadow * 0.35), @color * light, crown)
}
