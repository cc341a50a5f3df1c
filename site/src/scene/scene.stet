// The whole picture, drawn from the ground up.
import browser
import graphics { Frame }
import shading { black }
import ../town/town { Town }
import ./buildings { Roofs }
import ./ground { Island }
import ./lens { Lens }
import ./trees { Trees }

pub type Scene { island: Island, roofs: Roofs, trees: Trees }

pub fn Scene.new(town: Town) -> Scene {
  Scene { island: Island(town), roofs: Roofs(town), trees: Trees(town) }
}

pub fn Scene.draw(self, canvas: HTMLCanvasElement, lens: Lens) {
  Frame(canvas).render_to_screen(black, (edit pass) => {
    pass.camera = lens.camera
    @island.draw(edit pass, lens)
    @roofs.draw(edit pass, lens)
    @trees.draw(edit pass, lens)
  })
}
