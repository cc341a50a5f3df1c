// Lays out a row of buildings along one side of a block.
import shading { Vec2, mix, random, round, vec2 }
import ../rules/streets { Door, Junction, Link, crossing_meters }
import ../rules/units { Meters }

// These are in meters from the middle of the street.
pub const curb = 10.0
pub const house_front = 14.0
pub const house_back = 29.0

const usual_width = 11.5

// Neighboring roofs are this far apart.
pub const seam = 0.5

// How far a junction's barriers are from its middle.
pub const junction_radius = F32(crossing_meters) / 2

// `doorstep` is just outside the middle of its front wall, and `inward` points from there to its
// back.
pub data Building { door: Door, doorstep: Vec2, inward: Vec2, width: F32 }

// A house and its doorstep are within this many meters of its middle.
pub const house_radius = 13.0

pub fn Building.middle(self) -> Vec2 { @doorstep + @inward * ((house_back - house_front) / 2) }

// Buildings vary in depth. This is how much of its plot the one with this number fills.
pub fn built_share(number: Size) -> F32 { mix(0.78, 0.98, random(2 * number)) }

// How far a place is from the house with this number, or from its doorstep.
pub fn distance_to_house(place: Vec2, house: Building, number: Size) -> F32 {
  offset = place - house.doorstep
  (along, back) = (offset.cross(house.inward).abs(), offset.dot(house.inward))
  depth = (house_front - curb) / 2 + (house_back - house_front) * built_share(number)
  vec2(max(along - (house.width - seam) / 2, 0), back - back.clamp(0, depth)).length()
}

// A street, with the block on its right. `before` and `after` point along the block's neighboring
// sides, away from this one, and are none where there's no street on that side.
pub data Frontage {
  left: Junction,
  right: Junction,
  from: Vec2,
  to: Vec2,
  before: Vec2?,
  after: Vec2?,
}

// The length of a street between its barriers.
pub fn street_meters(from: Vec2, to: Vec2) -> Meters {
  round((to - from).length()).to_int_clamped() - crossing_meters
}

// Each terrace takes the corner where it starts and leaves the other, like the sails of a pinwheel.
pub fn Frontage.buildings(self) -> List<Building> {
  along = (@to - @from).normalize_or_zero()
  start = @before.map(side => clearance(along, side, house_front)) else 0.5
  end = (@to - @from).length() - (@after.map(side => clearance(-along, side, house_back)) else 0.5)
  count = round((end - start) / usual_width).to_int_clamped(0, 20)
  width = (end - start) / F32(max(count, 1))
  List.filled_by(count, k => {
    distance = start + (F32(k) + 0.5) * width
    inward = along.perpendicular()
    doorstep = @from + along * distance + inward * ((curb + house_front) / 2)
    Building { door: @door_at(distance), doorstep, inward, width }
  })
}

// How far from a corner a terrace has to begin, to keep `margin` from the middle of the side
// street.
fn clearance(along: Vec2, side: Vec2, margin: F32) -> F32 {
  lean = along.dot(side)
  (margin + max(lean * house_front, lean * house_back)) / along.cross(side).abs()
}

// A door that faces a junction counts as being at its barrier.
fn Frontage.door_at(self, distance: F32) -> Door {
  meters = street_meters(@from, @to)
  to_left = round(distance - junction_radius).to_int_clamped(0, meters)
  Door {
    left: Link { to: @left, meters: to_left },
    right: Link { to: @right, meters: meters - to_left },
  }
}
