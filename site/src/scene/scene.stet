// The whole picture, drawn from the ground up.
import browser
import graphics { Frame }
import shading { black }
import ../rules/barriers { Barriers }
import ../rules/parade { Parade }
import ../rules/units { Time }
import ../town/town { Town }
import ./bands { Bands }
import ./buildings { Roofs }
import ./course { Course, marched_by }
import ./ground { Island }
import ./lens { Lens }
import ./marks
import ./signs
import ./trees { Trees }

// What there is to see in one frame.
pub data Sight { town: read Town, march: read Parade, closed: read Barriers, now: Time }

pub type Scene { island: Island, roofs: Roofs, trees: Trees }

pub fn Scene.new(town: Town) -> Scene {
  Scene { island: Island(town), roofs: Roofs(town), trees: Trees(town) }
}

pub fn Scene.draw(self, canvas: HTMLCanvasElement, lens: Lens, sight: Sight) {
  (route, marched) = (Course(sight.town, sight.march), marched_by(sight.now))
  Frame(canvas).render_to_screen(black, (edit pass) => {
    pass.camera = lens.camera
    @island.draw(edit pass, lens)
    @roofs.draw(edit pass, lens)
    @trees.draw(edit pass, lens)
    marks.draw(edit pass, signs.route_ahead(route, marched), lens)
    marks.draw(
      edit pass,
      signs.barriers_down(sight.town, sight.march, sight.closed, sight.now),
      lens,
    )
    Bands(route, sight.march.lineup, marched).draw(edit pass, lens)
  })
}
