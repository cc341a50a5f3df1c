// What pointers, wheels and keys do on the map.
import extra/gestures { Motion, Pointers }
import ../rules/sketch { Sketch }
import ./plan
import ./today
import ./viewport { Viewport }

// A stroke has to come within this many meters of a junction to take the route there.
const snap_distance = 38.0

// What a drag does.
pub table Tool | title: Str {
  draw         | "Draw a route"
  move         | "Move the map"
}

pub var tool = Tool.draw
pub var shown = Viewport { width: 1, height: 1 }
pub var drawing: Sketch? = none

var pointers = Pointers()

pub fn choose_tool(chosen: Tool) { @tool = chosen }

pub fn resize(width: F64, height: F64) { (@shown.width, @shown.height) = (width, height) }

// A second finger gives up the drawing, and pinches the map.
pub fn press(event: PointerEvent) {
  @pointers.press(event)
  is_drawing = @tool == :draw and event.button == 0 and @pointers.count() == 1
  @drawing = if is_drawing { Sketch() } else { none }
  draw_to(event)
}

pub fn move(event: PointerEvent) {
  motion = @pointers.move(event) else return
  if @drawing is none { @shown.follow(motion) } else { draw_to(event) }
}

fn draw_to(event: PointerEvent) {
  place = @shown.place_at(event.x, event.y)
  nearest = plan.island.junction_nearest(place)
  if (plan.island.junctions[nearest] - place).length() > snap_distance { return }
  if edit @drawing is some(route) { route.reach_for(plan.island.streets, nearest) }
}

pub fn lift(event: PointerEvent) {
  if @pointers.lift(event) {
    today.choose_home(plan.island.home_near(@shown.place_at(event.x, event.y)))
  }

  if @drawing.take() is some(route) and route.junctions.size >= 2 {
    plan.set_route(route.junctions)
  }
}

pub fn cancel(event: PointerEvent) {
  @pointers.cancel(event)
  @drawing = none
}

pub fn turn_wheel(event: PointerEvent) {
  event.prevent_default()
  @shown.follow(gestures.wheel(event, always_zooms: true))
}

pub fn press_key(event: KeyEvent) {
  motion = gestures.key(event, @shown.width, @shown.height) else return
  event.prevent_default()
  @shown.follow(motion)
}

pub fn zoom_by(scale: F64) {
  @shown.follow(Motion { x: @shown.width / 2, y: @shown.height / 2, scale })
}
