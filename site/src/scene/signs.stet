// What the stewards put out: a dashed line along the route, and barriers at the closed junctions.
import shading { Vec2, srgb, vec2, white }
import ../rules/barriers { Barriers }
import ../rules/parade { Parade }
import ../rules/units { Time }
import ../town/terrace { curb, junction_radius }
import ../town/town { Town }
import ./course { Course }
import ./ground { asphalt }
import ./lens { Lens, shadow_color }
import ./marks { Mark, line_through }

const route_color = srgb(0xff6b81)
const pinned_color = srgb(0x74b8b4)
const barrier_red = srgb(0xf2352f)
const dash_spacing = 14.0

// Only the part that's still to be marched is dashed.
pub fn route_ahead(route: Course, marched: F32) -> List<Mark> {
  var marks = List<Mark>()
  for dash in 1..(route.meters() / dash_spacing).to_int_clamped() {
    meters = F32(dash) * dash_spacing
    if meters < marched { continue }
    marks.push(Mark {
      from: route.pose(meters).at,
      to: route.pose(meters + 6).at,
      radius: 1.7,
      color: route_color.opaque(),
    })
  }

  marks
}

// A route that someone is drawing is a bold line with a white edge.
pub fn sketched(places: [Vec2]) -> List<Mark> {
  line_through(places, 7, white.opaque()) + line_through(places, 4.5, route_color.opaque())
}

// The pinned route is an unbroken outline along the curbs, so it shows even where the live route
// takes the same streets. The tint inside helps on a phone, where the outline is very fine.
pub fn pinned(places: [Vec2], lens: Lens) -> List<Mark> {
  line_through(places, curb, pinned_color.opaque()) + line_through(
    places,
    max(curb - max(1.6, 1.5 * lens.pixel), 0),
    asphalt.mix(pinned_color, 0.12).opaque(),
  )
}

// A diamond around the junction that the keys have got to.
pub fn marker(at: Vec2) -> List<Mark> {
  corners = [vec2(1, 0), vec2(0, 1), vec2(-1, 0), vec2(0, -1), vec2(1, 0)].map(way => at + way * 26)
  line_through(corners, 5, shadow_color.opaque()) + line_through(corners, 2.8, white.opaque())
}

// A closed junction has a barrier across each street that the parade doesn't use.
pub fn barriers_down(town: Town, march: Parade, closed: Barriers, now: Time) -> List<Mark> {
  var marks = List<Mark>()
  for stop in march.stops {
    if closed.is_open(stop.junction, now) { continue }
    middle = town.junctions[stop.junction]
    for link in town.streets.links[stop.junction] {
      if march.uses_street(stop.junction, link.to) { continue }
      outward = (town.junctions[link.to] - middle).normalize_or_zero()
      marks.append(
        barrier(middle + outward * (junction_radius - 1.3), outward.perpendicular() * curb)
      )
    }
  }

  marks
}

fn barrier(middle: Vec2, half_span: Vec2) -> List<Mark> {
  pole = Mark {
    from: middle - half_span,
    to: middle + half_span,
    radius: 1.3,
    color: white.opaque(),
  }

  stripes = List.filled_by(3, k => {
    from = middle + half_span * (F32(k) * 0.7 - 0.78)
    Mark { from, to: from + half_span * 0.16, radius: 1, color: barrier_red.opaque() }
  })

  [pole] + stripes
}
