// The neighborhood, built from its chart. Places are in meters, with y running south.
import shading { Vec2 }
import ../rules/cell { Cell }
import ../rules/streets { Junction, Street, Streets }
import ./chart {
  Ground, ground_at, has_bridge, has_street_above, has_street_on_left, is_land, place_of,
}
import ./terrace { Building, Frontage, distance_to_house, street_meters }

pub data Road { from: Junction, to: Junction, is_bridge: Bool = false }

// Its corners run clockwise.
pub data Block { ground: Ground, corners: List<Vec2> }

pub type Town {
  pub readonly junctions: List<Vec2>,
  pub readonly roads: List<Road>,
  pub readonly streets: Streets,
  pub readonly blocks: List<Block> = [],
  pub readonly homes: List<Building> = [],
  pub readonly shops: List<Building> = [],
  pub readonly stalls: List<Building> = [],
  junction_ids: Map<Cell, Junction>,
}

pub fn Town.new() -> Town {
  var junction_ids = Map<Cell, Junction>(), junctions = List<Vec2>()
  for corner in chart.cells() {
    if not corner.step(-1, -1).corners().any(is_land) { continue }
    junction_ids[corner] = junctions.size
    junctions.push(place_of(corner))
  }

  roads = roads_between(junction_ids)
  lengths = roads.map(road => Street {
    from: road.from,
    to: road.to,
    meters: street_meters(junctions[road.from], junctions[road.to]),
  })

  var town = Town { streets: Streets(junction_ids.keys(), lengths), junctions, roads, junction_ids }
  for cell in chart.cells() { town.build_on(cell) }
  town
}

fn roads_between(junction_ids: Map<Cell, Junction>) -> List<Road> {
  var roads = List<Road>()
  for cell, from in junction_ids {
    if has_street_above(cell) and junction_ids.get(cell.step(1, 0)) is some(to) {
      roads.push(Road { from, to, is_bridge: has_bridge(cell) })
    }

    if has_street_on_left(cell) and junction_ids.get(cell.step(0, 1)) is some(to) {
      roads.push(Road { from, to })
    }
  }

  roads
}

fn Town.build_on(edit self, cell: Cell) {
  match ground_at(cell) {
    :water => return
    :houses => @homes.append(@buildings_around(cell))
    :shops => @shops.append(@buildings_around(cell))
    :market => @stalls.append(@buildings_around(cell))
    :park => {}
  }

  @blocks.push(Block { ground: ground_at(cell), corners: cell.corners().map(place_of) })
}

fn Town.buildings_around(self, cell: Cell) -> List<Building> {
  corners = cell.corners().map(corner => @junction_at(corner))
  var buildings = List<Building>()
  for side in 0..4 {
    (left, right) = (corners[side], corners[(side + 1) % 4])
    if @streets.link(left, right) is none { continue }
    frontage = Frontage {
      left,
      right,
      from: @junctions[left],
      to: @junctions[right],
      before: @street_direction(left, corners[(side + 3) % 4]),
      after: @street_direction(right, corners[(side + 2) % 4]),
    }

    buildings.append(frontage.buildings())
  }

  buildings
}

fn Town.street_direction(self, from: Junction, to: Junction) -> Vec2? {
  @streets.link(from, to).map(_ => (@junctions[to] - @junctions[from]).normalize_or_zero())
}

// An errand names its buildings by their places in this list.
pub fn Town.buildings(self) -> List<Building> { @homes + @shops + @stalls }

pub fn Town.junction_at(self, corner: Cell) -> Junction {
  @junction_ids.get(corner) else panic("that corner is in the water")
}

pub fn Town.junction_nearest(self, place: Vec2) -> Junction {
  var nearest = 0
  for junction, at in @junctions {
    if (at - place).length() < (@junctions[nearest] - place).length() { nearest = junction }
  }

  nearest
}

// The far end of the street that leaves a junction within 45 degrees of this heading, if one does.
pub fn Town.junction_toward(self, from: Junction, heading: Vec2) -> Junction? {
  @streets.links[from]
    .map(link => link.to)
    .first_where(to => (@junctions[to] - @junctions[from]).normalize_or_zero().dot(heading) > 0.71)
}

// The homes whose doors are nearer to this end of their street than to the other.
pub fn Town.homes_around(self, junction: Junction) -> List<Size> {
  List.filled_by(@homes.size, home => Size(home)).filter(home => {
    door = @homes[home].door
    junction == if door.left.meters <= door.right.meters { door.left.to } else { door.right.to }
  })
}

// The home that's at this place or close by, if any.
pub fn Town.home_near(self, place: Vec2) -> Size? {
  distances = List.filled_by(@homes.size, home => distance_to_house(place, @homes[home], home))
  nearest = try distances.min()
  if nearest < 18 { distances.find(nearest) } else { none }
}

// The place that's these fractions of the way across and down the block.
pub fn Block.place(self, across: F32, down: F32) -> Vec2 {
  @corners[0].mix(@corners[1], across).mix(@corners[3].mix(@corners[2], across), down)
}
