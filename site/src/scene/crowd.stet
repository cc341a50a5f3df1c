// All the walkers, each in the color of what they chose to do about the parade.
import gpu
import graphics { RenderPass }
import shading { Quad, Rgb, Rgba, Vec2, saturate, srgb, transparent, vec2, white }
import ../rules/choice { Choice }
import ../rules/units { Time }
import ../town/town { Town }
import ./figures { Figure, Place, figure_at }
import ./lens { Lens, distance_to_line, paint }
import ./tracks { Tracks }

// The page's legend shows these too.
pub table hex_of(made: Choice) -> u32 {
  :unhindered => 0x7f87b5
  :wait       => 0xffd93d
  :race_ahead => 0x5cf58a
  :go_behind  => 0x3fcaff
  :use_gap    => 0xf0a6ff
  :keep_aside => 0xffa285
}

const colors: List<Rgb> = Choice.all.map(made => srgb(hex_of(made)))

pub type Crowd {
  places: gpu.Buffer<Place>,
  starts: gpu.Buffer<u32>,
  words: gpu.Buffer<u32>,
  figures: gpu.Buffer<Figure>,
}

pub fn Crowd.new(town: Town, planned: Tracks) -> Crowd {
  Crowd {
    places: gpu.Buffer.of(figures.places(town)),
    starts: gpu.Buffer.of(planned.starts),
    words: gpu.Buffer.of(planned.words),
    figures: gpu.Buffer.filled(planned.starts.size - 1, Figure {}),
  }
}

pub fn Crowd.move_to(edit self, now: Time) {
  time = u32(now)
  @figures.each((walker, edit figure) => {
    figure = figure_at(walker, time, @starts.items(), @words.items(), @places.items())
  })
}

// Those whom the parade has put out are drawn second, so that the others never hide them.
pub fn Crowd.draw(self, edit pass: RenderPass, lens: Lens) {
  @draw_layer(edit pass, lens, is_put_out: false)
  @draw_layer(edit pass, lens, is_put_out: true)
}

// Only the GPU knows where the walker is, so the ring looks that up as it's drawn.
pub fn Crowd.draw_ring(self, edit pass: RenderPass, lens: Lens, walker: Size) {
  radius = 3 + 7 * lens.pixel
  pass.draw_quads(
    gpu.Buffer.of([u32(walker)]),
    :alpha,
    index => Quad.square(
      @figures.items()[index].at,
      1.5 * radius * @figures.items()[index].presence,
    ),
    (pixel, _) => {
      distance = (pixel.uv - 0.5).length() * 3 * radius
      white.with_alpha(lens.cover((distance - radius).abs() - radius * 0.16))
    },
  )
}

const quad_corners = [vec2(-1, -1), vec2(1, -1), vec2(-1, 1), vec2(-1, 1), vec2(1, -1), vec2(1, 1)]

// One long list of triangles is much quicker than 40,000 instances where the GPU is in software.
fn Crowd.draw_layer(self, edit pass: RenderPass, lens: Lens, is_put_out: Bool) {
  pass.draw(
    :triangles,
    @figures.size * quad_corners.size,
    1,
    :premultiplied,
    (vertex, _) => {
      figure = @figures.items()[vertex / quad_corners.size]
      if figure.presence == 0 or (figure.choice > 0) != is_put_out { return none }
      (quad, corner) = (quad_of(figure, lens), quad_corners[vertex % quad_corners.size])
      place = quad.center + quad.across * corner.x + quad.down * corner.y
      (lens.camera.project(place), (figure, place))
    },
    (_, (figure, place), _) => color_at(figure, place, lens),
  )
}

// From far away, people are drawn larger than life.
fn radius_of(figure: Figure, lens: Lens) -> F32 {
  size = 0.85 + 0.45 * saturate(lens.pixel)
  size * figure.presence * if figure.choice > 0 { 1 + 0.45 * saturate(lens.pixel) } else { 1 }
}

// Someone on a detour leaves a streak, which shows the way that their stream is flowing.
fn tail_of(figure: Figure, lens: Lens) -> Vec2 {
  is_streaking = figure.is_moving and figure.choice > u32(Int(Choice.wait))
  if is_streaking {
    figure.at - figure.heading * (radius_of(figure, lens) * 4.5)
  } else {
    figure.at
  }
}

fn quad_of(figure: Figure, lens: Lens) -> Quad {
  Quad.stroke(tail_of(figure, lens), figure.at, radius_of(figure, lens) + lens.pixel)
}

// From close by, a dot turns out to be a head and a pair of shoulders.
fn color_at(figure: Figure, place: Vec2, lens: Lens) -> Rgba {
  (color, radius, at) = (colors[figure.choice], radius_of(figure, lens), place - figure.at)
  closeness = lens.detail(1.4)
  fading = saturate(1 - at.length() / (radius * 5 + 0.01))
  streak =
    lens.cover(distance_to_line(place, tail_of(figure, lens), figure.at) - radius * 0.7 * fading)
  shoulders = vec2(at.dot(figure.heading) * (1 + 0.7 * closeness), at.cross(figure.heading))

  var painted = paint(transparent, color, streak * fading * 0.6)
  painted = paint(painted, color * (1 - 0.3 * closeness), lens.cover(shoulders.length() - radius))
  paint(
    painted,
    color.mix(white, 0.3),
    closeness * lens.cover((at - figure.heading * 0.1).length() - radius * 0.5),
  )
}
