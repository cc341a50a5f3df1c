// The map: a canvas that the scene is drawn on at each frame.
import browser
import gpu
import graphics
import shading { Vec2, vec2 }
import extra/zoomable/buttons { Buttons }
import ../rules/streets { Junction }
import ../scene/ends
import ../scene/lens { Lens }
import ../scene/scene { Scene, Sight }
import ../scene/trail { trail_of }
import ./advice
import ./clock
import ./confetti
import ./legend
import ./pin
import ./plan
import ./playback
import ./pointer { Tool }
import ./today
import ./viewport { Ring, closest_zoom }

// In CSS pixels.
const label_width = 42.0
const label_height = 15.0

var screen: HTMLCanvasElement? = none
var has_gpu: Bool? = none

// A new route stays inked in until its day has been worked out.
live sketched: List<Junction> = if pointer.drawing is some(route) {
  route.junctions
} else if today.forecast?.march.stops != plan.march.stops {
  plan.route
} else {
  []
}

// An earlier plan's trip isn't traced.
live traced = if today.is_being_worked_out { none } else { today.household }
live chosen_trail = @traced.map(household => trail_of(plan.island, household)) else []

// The mark around the house whose card is open.
pub live ring: Ring? = if @has_gpu == true and today.household is some(household) {
  pointer.shown.ring_around(plan.island.homes[household.home])
} else {
  none
}

// A browser may take its GPU away, as after a long sleep, and then have none for a while.
task find_gpu {
  loop {
    @has_gpu = await gpu.start()
    if @has_gpu == true {
      await gpu.lost()
      @has_gpu = none
    }

    await sleep(2s)
  }
}

task draw {
  run while @has_gpu == true and @screen is some(canvas)

  var picture = Scene(plan.island), edition = 0
  loop {
    frame_time = await Window.next_frame()
    if edition != today.edition and today.forecast is some(forecast) {
      picture.stage(plan.island, forecast.march, forecast.tracks)
      edition = today.edition
    }

    sight = Sight {
      town: plan.island,
      now: clock.now,
      home_colors: legend.home_colors,
      litter: confetti.litter,
      sketch: @sketched,
      pinned: pin.route,
      marker: if pointer.is_steering { pointer.marker } else { none },
      trail: @chosen_trail,
      followed: @traced?.worst.walker,
    }

    picture.draw(canvas, focus_on(canvas, frame_time), sight)
  }
}

fn focus_on(canvas: HTMLCanvasElement, frame_time: F64) -> Lens {
  graphics.resize_to_display(canvas)
  pointer.resize(F64(canvas.client_width), F64(canvas.client_height))
  camera = pointer.shown.camera()
  Lens { camera, pixel: camera.size.x / F32(max(canvas.width, 1)), seconds: F32(frame_time / 1000) }
}

live hint: Str = match pointer.drawing {
  some(route) if route.is_full() => "That's as far as the bands can march."
  some(_) if pointer.is_steering =>
    "Arrows draw the route. Enter sends the parade off, and Escape gives up."
  some(_) => "Let go to send the parade off. Go back to rub out."
  none if pointer.is_steering =>
    "Arrows move the marker. Enter starts a route, and Space visits each house nearby."
  none if playback.is_over and legend.measure == :lost =>
    "Everyone is home. The darkest doorsteps lost the most time."
  none if playback.is_hurrying and not playback.is_over =>
    "The parade is over, so the clock hurries everyone home."
  none if legend.measure == :change and today.comparison is none => "Working out the change…"
  none if legend.measure == :change =>
    "Blue homes are better off than under the pinned plan, and orange ones worse off."
  none if pointer.tool == :move => "Drag to move the map. Scroll or pinch to zoom."
  none => "Drag along the streets to draw a route. Tap a house to hear its story."
}

pub view TownMap() {
  <div class="map" id="map">
    <canvas
      role="img"
      aria-label="A map of the island"
      class="tool-{pointer.tool.name}"
      tabindex="0"
      on.mount={@screen = element}
      on.pointerdown={pointer.press(event)}
      on.pointermove={pointer.move(event)}
      on.pointerup={pointer.lift(event)}
      on.pointercancel={pointer.cancel(event)}
      on.wheel={pointer.turn_wheel(event)}
      on.keydown={pointer.press_key(event)}
      on.keyup={pointer.release_key(event)}
      on.blur={pointer.lose_focus()}
    ></canvas>
    if @has_gpu == true and today.forecast is some(shown) {
      places = shown.march.stops.map(stop => plan.island.junctions[stop.junction])
      (start, finish) = (places[0], places[places.size - 1])
      <EndLabel title="Start" end={start} other={finish}/>
      <EndLabel title="Finish" end={finish} other={start}/>
    }
    if @ring is some(ring) {
      <span
        class="house-ring"
        style.left="{ring.x}px"
        style.top="{ring.y}px"
        style.width="{2 * ring.radius}px"
      ></span>
    }
    <div class="tools segmented" role="group" aria-label="What a drag does">
      for tool in Tool.all {
        <button aria-pressed={pointer.tool == tool} on.click={pointer.choose_tool(tool)}>
          {tool.title}
        </button>
      }
    </div>
    <Buttons
      can_zoom_in={pointer.shown.zoom.scale < closest_zoom}
      can_zoom_out={pointer.shown.zoom.scale > 1}
      on.zoom={pointer.zoom_by(value)}
    />
    if today.has_failed or advice.has_failed {
      <p class="notice" role="alert">"The walkers couldn't be loaded. Try reloading the page."</p>
    } else if @has_gpu == false {
      <p class="notice" role="alert">"The map needs a browser with WebGPU."</p>
    } else {
      <p class="notice" role="status">{@hint}</p>
    }
  </div>
}

// A label is beside its mark, where it mostly covers street. It faces away from the other end,
// unless the map's edge would cut it off.
view EndLabel(title: Str, end: Vec2, other: Vec2) {
  (west, y) = pointer.shown.point_of(end - vec2(ends.radius, 0))
  (east, _) = pointer.shown.point_of(end + vec2(ends.radius, 0))
  is_west = if end.x < other.x {
    west > label_width
  } else {
    east > pointer.shown.width - label_width
  }

  left = if is_west { west - label_width } else { east }
  hides_the_house = @ring is some(ring)
    and left - ring.radius < ring.x < left + label_width + ring.radius
    and (ring.y - y).abs() < ring.radius + label_height / 2

  <span
    class="end-label"
    class.faded={hides_the_house}
    style.left="{left}px"
    style.top="{y}px"
    style.width="{label_width}px"
  >
    {title}
  </span>
}
