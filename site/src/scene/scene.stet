// The whole picture, drawn from the ground up.
import browser
import graphics { Frame, RenderPass }
import shading { Rgb, black }
import ../rules/barriers { Barriers }
import ../rules/litter { Litter }
import ../rules/parade { Parade }
import ../rules/streets { Junction }
import ../rules/units { Time }
import ../town/town { Town }
import ./bands { Bands }
import ./boats
import ./buildings { Roofs }
import ./confetti
import ./course { Course, marched_by }
import ./crowd { Crowd }
import ./ends
import ./ground { Island }
import ./lens { Lens }
import ./marks { Mark }
import ./signs
import ./tracks { Tracks }
import ./trees { Trees }

// What there is to see in one frame, beyond what the scene keeps.
pub data Sight {
  town: read Town,
  now: Time,
  home_colors: [Rgb],
  litter: read Litter,
  sketch: [Junction],
  pinned: [Junction],
  marker: Junction?,
  trail: [Mark],
  followed: Size?,
}

// The parts of the picture that change with the plan.
type Festival { march: Parade, route: Course, closed: Barriers, crowd: Crowd, marching: Bands }

pub type Scene { island: Island, roofs: Roofs, trees: Trees, festival: Festival? = none }

pub fn Scene.new(town: Town) -> Scene {
  Scene { island: Island(town), roofs: Roofs(town), trees: Trees(town) }
}

pub fn Scene.stage(edit self, town: Town, march: Parade, planned: Tracks) {
  route = Course(town, march)
  @festival = Festival {
    march,
    route,
    closed: march.announce(town.junctions.size),
    crowd: Crowd(town, planned),
    marching: Bands(route, march.lineup, 0),
  }
}

pub fn Scene.draw(edit self, canvas: HTMLCanvasElement, lens: Lens, sight: Sight) {
  if edit @festival is some(festival) { festival.move_to(sight.now) }

  Frame(canvas).render_to_screen(black, (edit pass) => {
    pass.camera = lens.camera
    @island.draw(edit pass, lens)
    pinned = sight.pinned.map(junction => sight.town.junctions[junction])
    marks.draw(edit pass, signs.pinned(pinned, lens), lens)
    marks.draw(edit pass, boats.afloat(lens.seconds), lens)
    @trees.draw(edit pass, lens)
    if @festival is some(festival) { festival.marching.draw_glow(edit pass) }

    // A roof's color is its loss, so no tree's shadow or float's glow falls on it.
    @roofs.draw(edit pass, lens, sight.home_colors)
    if @festival is some(festival) { festival.draw(edit pass, lens, sight) }
    sketch = sight.sketch.map(junction => sight.town.junctions[junction])
    marks.draw(edit pass, signs.sketched(sketch), lens)
    ends.draw(edit pass, sketch, lens)
    if sight.marker is some(junction) {
      marks.draw(edit pass, signs.marker(sight.town.junctions[junction]), lens)
    }
  })
}

fn Festival.move_to(edit self, now: Time) {
  @crowd.move_to(now)
  @marching = Bands(@route, @march.lineup, marched_by(@march, now))
}

fn Festival.draw(self, edit pass: RenderPass, lens: Lens, sight: Sight) {
  marched = marched_by(@march, sight.now)
  @draw_litter(edit pass, lens, sight)
  marks.draw(edit pass, signs.route_ahead(@route, marched), lens)
  ends.draw(edit pass, @route.bends.map(bend => bend.at), lens)
  @crowd.draw(edit pass, lens)
  marks.draw(edit pass, signs.barriers_down(sight.town, @march, @closed, sight.now), lens)
  @marching.draw(edit pass, lens)
  marks.draw(edit pass, confetti.airborne(@route, marched, lens), lens)
  marks.draw(edit pass, sight.trail, lens)
  if sight.followed is some(walker) { @crowd.draw_ring(edit pass, lens, walker) }
}

// What earlier parades left is faded, so that this one's progress stands out.
fn Festival.draw_litter(self, edit pass: RenderPass, lens: Lens, sight: Sight) {
  var fresh = Litter()
  fresh.strew(@march, sight.now)
  confetti.draw_fallen(edit pass, sight.town, sight.litter, lens, opacity: 0.22)
  confetti.draw_fallen(edit pass, sight.town, fresh, lens, opacity: 1)
}
