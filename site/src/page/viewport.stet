// Which part of the island the map shows. Points are in CSS pixels from the map's top left corner.
import shading { Camera2d, Vec2, vec2 }
import extra/gestures { Motion }
import extra/zoomable/zoom { Extent, Zoom, drawn_at, point_at }
import ../town/terrace { Building, house_radius }

// The island and a margin of water, in meters.
const chart_width = 1740.0
const chart_height = 1200.0

pub const closest_zoom = 12.0

// In pixels, so that it can be seen on a phone.
const smallest_ring = 11.0

// The tools take this many pixels along the map's top, and the hint along its bottom.
const top_strip = 52.0
const bottom_strip = 72.0

pub data Viewport { width: F64, height: F64, zoom: Zoom = Zoom.new() }

fn Viewport.extents(self) -> (Extent, Extent) {
  fit = min(@width / chart_width, @height / chart_height)
  (Extent(@width, chart_width * fit), Extent(@height, chart_height * fit))
}

pub fn Viewport.follow(edit self, motion: Motion) {
  (across, down) = @extents()
  @zoom.follow(motion, across, down, closest_zoom)
}

// This stops short if it would show what's beyond the chart's edge.
pub fn Viewport.center_on(edit self, place: Vec2) {
  camera = @camera()
  shift = (camera.top_left + camera.size / 2 - place) * (F32(@width) / camera.size.x)
  @follow(Motion { x: @width / 2, y: @height / 2, dx: F64(shift.x), dy: F64(shift.y) })
}

pub fn Viewport.place_at(self, x: F64, y: F64) -> Vec2 {
  (across, down) = @extents()
  vec2(
    F32((point_at(x, @zoom.x, @zoom.scale, across) - 0.5) * chart_width),
    F32((point_at(y, @zoom.y, @zoom.scale, down) - 0.5) * chart_height),
  )
}

pub fn Viewport.point_of(self, place: Vec2) -> (F64, F64) {
  (across, down) = @extents()
  (
    drawn_at(F64(place.x) / chart_width + 0.5, @zoom.x, @zoom.scale, across),
    drawn_at(F64(place.y) / chart_height + 0.5, @zoom.y, @zoom.scale, down),
  )
}

// A circle on the map, and the room that's left on each side of it.
pub data Ring { x: F64, y: F64, radius: F64, room_west: F64, room_east: F64 }

pub fn Viewport.ring_around(self, house: Building) -> Ring {
  (x, y) = @point_of(house.middle())
  radius = max(house_radius * @width / F64(@camera().size.x), smallest_ring)
  Ring { x, y, radius, room_west: x - radius, room_east: @width - x - radius }
}

// The zoom stays as it is, unless that leaves the house among the controls.
pub fn Viewport.reveal(edit self, house: Building) {
  loop {
    @center_on(house.middle())
    ring = @ring_around(house)
    is_clear = top_strip + ring.radius <= ring.y <= @height - bottom_strip - ring.radius
    if is_clear or @zoom.scale >= closest_zoom { return }
    @follow(Motion { x: ring.x, y: ring.y, scale: 1.25 })
  }
}

pub fn Viewport.camera(self) -> Camera2d {
  top_left = @place_at(0, 0)
  Camera2d { top_left, size: @place_at(max(@width, 1), max(@height, 1)) - top_left }
}
