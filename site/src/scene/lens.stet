// What every shader knows about the frame that it's drawing.
import shading { Camera2d, Rgb, Rgba, Vec2, saturate, srgb, vec2 }

// Shadows fall this way, and this far for each meter of height.
pub const shadow_fall = vec2(0.34, 0.42)
pub const shadow_color = srgb(0x120f2a)

// `pixel` is the width of a pixel in meters. `seconds` is real time, for things that sway and
// ripple whether or not the day's clock is running.
pub data Lens { camera: Camera2d, pixel: F32, seconds: F32 }

// How much of a pixel a shape covers, when the pixel is this far outside its edge.
pub fn Lens.cover(self, distance: F32) -> F32 { saturate(0.5 - distance / @pixel) }

// `cover` overstates a shape that's much smaller than a pixel, so dim one of this width by this.
pub fn Lens.faintness(self, meters: F32) -> F32 { saturate(meters / @pixel).powi(2) }

// How strongly to draw a pattern of this size. It fades out before it's fine enough to shimmer.
pub fn Lens.detail(self, meters: F32) -> F32 { saturate(meters / @pixel / 2 - 1) }

pub fn distance_to_line(at: Vec2, from: Vec2, to: Vec2) -> F32 {
  along = saturate((at - from).dot(to - from) / max((to - from).length_squared(), 0.001))
  (at - from.mix(to, along)).length()
}

// The box is centered on the origin, and the distance is negative inside it.
pub fn distance_to_box(at: Vec2, half_size: Vec2) -> F32 {
  outside = at.abs() - half_size
  outside.max(Vec2.zero()).length() + min(max(outside.x, outside.y), 0)
}

// Paints a color over a premultiplied one.
pub fn paint(under: Rgba, color: Rgb, cover: F32) -> Rgba { under.mix(color.opaque(), cover) }
