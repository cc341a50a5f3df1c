// What pointers, wheels and keys do on the map.
import shading { Vec2, vec2 }
import extra/gestures { Motion, Pointers }
import ../rules/cell { Cell }
import ../rules/sketch { Sketch }
import ../rules/streets { Junction }
import ./plan
import ./selection
import ./viewport { Viewport }

// A stroke has to come within this many meters of a junction to take the route there.
const snap_distance = 38.0

// What a drag does.
pub table Tool | title: Str {
  draw         | "Draw a route"
  move         | "Move the map"
}

pub var tool = Tool.draw
pub var shown = Viewport { width: 1, height: 1 }
pub var drawing: Sketch? = none

// The keys steer a marker from junction to junction. It starts at a crossroads in the middle, and
// only shows while they're in use.
pub var marker: Junction = plan.island.junction_at(Cell { column: 9, row: 6 })
pub var is_steering = false

var pointers = Pointers()

pub fn choose_tool(chosen: Tool) { @tool = chosen }

pub fn resize(width: F64, height: F64) { (@shown.width, @shown.height) = (width, height) }

// A second finger gives up the drawing, and pinches the map.
pub fn press(event: PointerEvent) {
  @pointers.press(event)
  @is_steering = false
  is_drawing = @tool == :draw and event.button == 0 and @pointers.count() == 1
  @drawing = if is_drawing { Sketch() } else { none }
  draw_to(event)
}

pub fn move(event: PointerEvent) {
  motion = @pointers.move(event) else return
  if @drawing is none { @shown.follow(motion) } else { draw_to(event) }
}

fn draw_to(event: PointerEvent) {
  place = @shown.place_at(event.x, event.y)
  nearest = plan.island.junction_nearest(place)
  if (plan.island.junctions[nearest] - place).length() > snap_distance { return }
  if edit @drawing is some(route) { route.reach_for(plan.island.streets, nearest) }
}

pub fn lift(event: PointerEvent) {
  if @pointers.lift(event) {
    selection.choose(plan.island.home_near(@shown.place_at(event.x, event.y)))
  }

  if not @is_steering { send_off() }
}

fn send_off() {
  if @drawing.take() is some(route) and route.junctions.size >= 2 {
    plan.set_route(route.junctions)
  }
}

pub fn cancel(event: PointerEvent) {
  @pointers.cancel(event)
  @drawing = none
}

pub fn turn_wheel(event: PointerEvent) {
  event.prevent_default()
  @shown.follow(gestures.wheel(event, always_zooms: true))
}

pub fn press_key(event: KeyEvent) {
  is_shortcut = event.ctrl or event.alt or event.meta
  if can_steer() and not is_shortcut and steer(event.key) {
    event.prevent_default()
    @is_steering = true
    @shown.center_on(plan.island.junctions[@marker])
  } else if gestures.key(event, @shown.width, @shown.height) is some(motion) {
    event.prevent_default()
    @shown.follow(motion)
  }
}

// Tab is let go on the map when it has just brought the focus there.
pub fn release_key(event: KeyEvent) {
  if event.key == "Tab" and can_steer() { @is_steering = true }
}

// A route that's half typed waits for the focus to come back.
pub fn lose_focus() {
  if @drawing is none { @is_steering = false }
}

fn can_steer() -> Bool {
  @pointers.count() == 0 and (@tool == :draw or @drawing is not none)
}

// Returns false if the key isn't one of the marker's.
fn steer(key: Str) -> Bool {
  match key {
    "ArrowLeft" => step(vec2(-1, 0))
    "ArrowRight" => step(vec2(1, 0))
    "ArrowUp" => step(vec2(0, -1))
    "ArrowDown" => step(vec2(0, 1))
    "Enter" if @drawing is none => {
      @drawing = Sketch()
      move_marker(@marker)
    }
    "Enter" => send_off()
    "Escape" => @drawing = none
    " " => choose_next_home()
    else => return false
  }

  true
}

fn step(heading: Vec2) {
  if plan.island.junction_toward(@marker, heading) is some(next) { move_marker(next) }
}

// While a route is being drawn, the marker only goes where that can follow.
fn move_marker(to: Junction) {
  @marker = if edit @drawing is some(route) { route.steer_to(plan.island.streets, to) } else { to }
}

fn choose_next_home() {
  homes = plan.island.homes_around(@marker)
  next = homes.find_where(home => selection.home == home).map(at => (at + 1) % homes.size) else 0
  selection.choose(homes.get(next))
}

pub fn bring_into_view(home: Size) { @shown.reveal(plan.island.homes[home]) }

pub fn zoom_by(scale: F64) {
  @shown.follow(Motion { x: @shown.width / 2, y: @shown.height / 2, scale })
}
