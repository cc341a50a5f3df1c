// The worst trip of the chosen household: the way that it went, and the way that it usually would.
import shading { Vec2, srgb, white }
import ../rules/household { Household }
import ../rules/trip { Trip }
import ../town/town { Town }
import ./crowd { hex_of }
import ./figures { Place, places }
import ./lens { shadow_color }
import ./marks { Mark, dot, line_through }

const dot_spacing = 10.0

pub fn trail_of(town: Town, chosen: Household) -> List<Mark> {
  (story, all_places) = (chosen.worst, places(town))
  doors = all_places[town.junctions.size..]
  (from, to) = (doors[story.from], doors[story.to])
  taken = way_between(town, from, to, story.leg.trip)
  color = srgb(hex_of(story.leg.choice)).opaque()
  doorstep = town.homes[chosen.home].doorstep

  var trail = line_through(taken, 5, shadow_color.opaque()) + line_through(taken, 2.8, color)
  trail.append(dots_along(way_between(town, from, to, chosen.usual)))
  trail.extend([dot(from.doorstep, 5, color), dot(to.doorstep, 5, color)])
  trail.extend([dot(doorstep, 8, white.opaque()), dot(doorstep, 5.5, color)])
  trail
}

fn way_between(town: Town, from: Place, to: Place, taken: Trip) -> List<Vec2> {
  [from.doorstep, from.at]
    + taken.crossings.map(crossing => town.junctions[crossing.junction])
    + [to.at, to.doorstep]
}

fn dots_along(way: [Vec2]) -> List<Mark> {
  var dots = List<Mark>()
  for k in 1..way.size {
    count = ((way[k] - way[k - 1]).length() / dot_spacing).round().to_int_clamped()
    for step in 0..count {
      dots.push(dot(way[k - 1].mix(way[k], F32(step) / F32(count)), 2.2, white.opaque()))
    }
  }

  dots
}
