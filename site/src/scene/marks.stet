// Lines and dots with round ends. Most of what's laid over the streets is made of these.
import gpu
import graphics { RenderPass }
import shading { Quad, Rgba, Vec2 }
import ./lens { Lens, distance_to_line }

pub data Mark { from: Vec2, to: Vec2, radius: F32, color: Rgba }

pub fn dot(at: Vec2, radius: F32, color: Rgba) -> Mark { Mark { from: at, to: at, radius, color } }

pub fn line_through(places: [Vec2], radius: F32, color: Rgba) -> List<Mark> {
  List.filled_by(max(places.size - 1, 0), k => Mark {
    from: places[k],
    to: places[k + 1],
    radius,
    color,
  })
}

pub fn draw(edit pass: RenderPass, marks: [Mark], lens: Lens) {
  pass.draw_quads(
    gpu.Buffer.of(marks),
    :alpha,
    mark => Quad.stroke(mark.from, mark.to, mark.radius + lens.pixel),
    (pixel, mark) => {
      distance = distance_to_line(pixel.position_2d(), mark.from, mark.to) - mark.radius
      mark.color.rgb()
        .with_alpha(mark.color.a * lens.cover(distance) * lens.faintness(2 * mark.radius))
    },
  )
}
