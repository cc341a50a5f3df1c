// The ends of a route. Its start is green, with an arrow that points the way, and its finish is
// checkered.
import gpu
import graphics { RenderPass }
import math { pi }
import shading { Quad, Rgb, Rgba, Vec2, sin, srgb, transparent, white }
import ./lens { Lens, distance_to_line, paint, shadow_color }

pub const radius = 14.0
const rim = 1.8
const checker = 6.1
const go_green = srgb(0x0f9d4a)

data End { at: Vec2, heading: Vec2, is_start: Bool }

// A route that has only just been begun has no finish, and its arrow is a dot.
pub fn draw(edit pass: RenderPass, route: [Vec2], lens: Lens) {
  start = route.first() else return
  heading = ((route.get(1) else start) - start).normalize_or_zero()
  var ends: List<End> = [End { at: start, heading, is_start: true }]
  if route.size > 1 {
    ends.push(End { at: route[route.size - 1], heading, is_start: false })
  }

  pass.draw_quads(
    gpu.Buffer.of(ends),
    :premultiplied,
    end => Quad.square(end.at, radius + lens.pixel),
    (pixel, end) => end.color_at(pixel.position_2d() - end.at, lens),
  )
}

fn End.color_at(self, at: Vec2, lens: Lens) -> Rgba {
  face = if @is_start { arrow_at(at, @heading, lens) } else { checkers_at(at, lens) }
  disc = paint(transparent, white, lens.cover(at.length() - radius))
  paint(disc, face, lens.cover(at.length() - radius + rim))
}

fn arrow_at(at: Vec2, heading: Vec2, lens: Lens) -> Rgb {
  (tip, side) = (heading * 7, heading.perpendicular() * 6)
  barbs = min(distance_to_line(at, tip, heading + side), distance_to_line(at, tip, heading - side))
  go_green.mix(white, lens.cover(min(barbs, distance_to_line(at, tip, -tip)) - 1.4))
}

fn checkers_at(at: Vec2, lens: Lens) -> Rgb {
  wave = sin(at.x * pi / checker) * sin(at.y * pi / checker)
  white.mix(shadow_color, lens.cover(wave * checker))
}
