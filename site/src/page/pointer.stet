// What pointers, wheels and keys do on the map.
import extra/gestures { Motion, Pointers }
import ./viewport { Viewport }

pub var shown = Viewport { width: 1, height: 1 }

var pointers = Pointers()

pub fn resize(width: F64, height: F64) { (@shown.width, @shown.height) = (width, height) }

pub fn press(event: PointerEvent) { @pointers.press(event) }

pub fn move(event: PointerEvent) {
  motion = @pointers.move(event) else return
  @shown.follow(motion)
}

pub fn lift(event: PointerEvent) { @pointers.lift(event) }

pub fn cancel(event: PointerEvent) { @pointers.cancel(event) }

pub fn turn_wheel(event: PointerEvent) {
  event.prevent_default()
  @shown.follow(gestures.wheel(event, always_zooms: true))
}

pub fn press_key(event: KeyEvent) {
  motion = gestures.key(event, @shown.width, @shown.height) else return
  event.prevent_default()
  @shown.follow(motion)
}

pub fn zoom_by(scale: F64) {
  @shown.follow(Motion { x: @shown.width / 2, y: @shown.height / 2, scale })
}
