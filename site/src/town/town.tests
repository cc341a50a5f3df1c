import shading { saturate, vec2 }
import ../rules/units { out_of_reach }
import ./terrace { curb, house_back, house_front }

test "every junction can be reached from every other" {
  town = Town()
  for start in 0..town.junctions.size {
    for goal in 0..town.junctions.size { expect town.streets.distance(start, goal) < out_of_reach }
  }
}

test "four bridges cross the canal" { expect Town().roads.count(road => road.is_bridge) == 4 }

test "a door's two ways add up to its street" {
  town = Town()
  expect town.homes.size > 2000 and town.shops.size > 50 and town.stalls.size > 20
  for building in town.homes + town.shops + town.stalls {
    door = building.door
    expect town.streets.link(door.left.to, door.right.to)?.meters
      == door.left.meters + door.right.meters
  }
}

fn distance_to_road(town: Town, road: Road, place: Vec2) -> F32 {
  (from, to) = (town.junctions[road.from], town.junctions[road.to])
  along = saturate((place - from).dot(to - from) / (to - from).length_squared())
  (place - from.mix(to, along)).length()
}

test "no building stands in a street" {
  town = Town()
  for building in town.homes + town.shops {
    front = building.doorstep + building.inward * ((house_front - curb) / 2)
    back = front + building.inward * (house_back - house_front)
    side = building.inward.perpendicular() * (building.width / 2)
    for corner in [front - side, front + side, back - side, back + side] {
      expect town.roads.all(road => distance_to_road(town, road, corner) > curb)
    }
  }
}

test "buildings stand inside their own block" {
  cell = Cell { column: 7, row: 5 }
  middle = place_of(cell).mix(place_of(cell.step(1, 1)), 0.5)
  for stall in Town().buildings_around(cell) {
    expect stall.inward.dot(middle - stall.doorstep) > 15
  }
}

test "each street and its crossing are as long as they look, to the nearest meter" {
  town = Town()
  for start, links in town.streets.links {
    for link in links {
      drawn = (town.junctions[link.to] - town.junctions[start]).length()
      expect (F32(24 + link.meters) - drawn).abs() <= 0.5
    }
  }

  expect town.streets.links.sum(links => links.size) == 2 * town.roads.size
  expect town.roads.all(road => town.streets.link(road.from, road.to) is not none)
}

test "the four arrows lead down every street, and every home is around just one junction" {
  town = Town()
  var homes = List<Size>()
  for from, links in town.streets.links {
    headings = [vec2(-1, 0), vec2(1, 0), vec2(0, -1), vec2(0, 1)]
    expect headings.filter_map(heading => town.junction_toward(from, heading)).sorted()
      == links.map(link => link.to).sorted()
    for home in town.homes_around(from) {
      expect (town.homes[home].doorstep - town.junctions[from]).length() < 50
      homes.push(home)
    }
  }

  expect Set.of(homes).size == homes.size == town.homes.size
}

test "the ends of two streets that meet are in line just when the streets look straight" {
  town = Town()
  for middle, links in town.streets.links {
    for a in links {
      for b in links.filter(other => other != a) {
        inward = (town.junctions[middle] - town.junctions[a.to]).normalize_or_zero()
        outward = (town.junctions[b.to] - town.junctions[middle]).normalize_or_zero()
        expect town.streets.are_in_line(a.to, b.to) == (inward.dot(outward) > 0.71)
      }
    }
  }
}
