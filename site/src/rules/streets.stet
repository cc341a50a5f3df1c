// The street network, as a walker thinks of it: what joins what, and how far apart things are.
import ./cell { Cell }
import ./units { Meters, out_of_reach }

// Every junction is this far across, from the barrier where a walker enters to the one opposite.
pub const crossing_meters = 24

pub type Junction = Int where 0 <= it < 65_536

// A street's length is measured between the barriers at its ends.
pub data Street { from: Junction, to: Junction, meters: Meters }

// A way along a street to the barrier of a junction.
pub data Link { to: Junction, meters: Meters }

// A door opens on a street, so it has a way to each of that street's ends.
pub data Door { left: Link, right: Link }

pub fn Door.end_opposite(self, end: Junction) -> Junction {
  if end == @left.to { @right.to } else { @left.to }
}

// `distances[goal][start]` is the shortest walk from a barrier of `start` to one of `goal`.
pub type Streets {
  pub readonly links: List<List<Link>>,
  cells: List<Cell>,
  distances: List<List<Meters>>,
}
  claim @cells.size == @links.size
  claim @distances.size == @links.size and are_joined_up(@links)
  claim every goal in 0..@links.size { never_overestimates(@links, goal, @distances[goal]) }
  claim every goal in 0..@links.size { never_underestimates(@links, goal, @distances[goal]) }

spec fn are_joined_up(links: [List<Link>]) -> Bool {
  every start in 0..links.size {
    every link in links[start] { link.to < links.size }
  }
}

spec fn never_overestimates(links: [List<Link>], goal: Int, distances: [Meters]) -> Bool {
  distances.size == links.size
    and distances[goal] == 0
    and every start in 0..links.size { has_no_shortcut(links[start], distances[start], distances) }
}

spec fn has_no_shortcut(links: [Link], distance: Int, distances: [Meters]) -> Bool {
  every link in links {
    distance <= crossing_meters + link.meters + distances[link.to]
  }
}

// Each distance can be walked: it leaves room for some street, and for the distance beyond that.
spec fn never_underestimates(links: [List<Link>], goal: Int, distances: [Meters]) -> Bool {
  distances.size == links.size and every start in 0..links.size {
    start == goal or can_be_walked(links[start], distances[start], distances)
  }
}

spec fn can_be_walked(links: [Link], distance: Int, distances: [Meters]) -> Bool {
  distance == out_of_reach or any link in links {
    distance >= crossing_meters + link.meters + distances[link.to]
  }
}

spec fn Street.gives(self, start: Int, link: Link) -> Bool {
  link.meters == @meters
    and ((start == @from and link.to == @to) or (start == @to and link.to == @from))
}

// Each junction is at one of the cells.
pub fn Streets.new(cells: [Cell], streets: [Street]) -> Streets {
  require streets.all(street => street.from < cells.size and street.to < cells.size)
  claim terminates
  claim result.links.size == cells.size and result.cells == cells

  // Every street can be walked both ways, and there are no other links.
  claim every start in 0..cells.size {
    every link: Link {
      result.links[start].has(link) == any street in streets { street.gives(start, link) }
    }
  }

  var links = List.filled(cells.size, List<Link>())
  for street in streets {
    links[street.from].push(Link { to: street.to, meters: street.meters })
    links[street.to].push(Link { to: street.from, meters: street.meters })
  }

  distances = List.filled_by(cells.size, goal => distances_to(links, goal))
  Streets { links, cells, distances }
}

// This is Bellman and Ford's method: take every shortcut, until there are none left.
fn distances_to(links: [List<Link>], goal: Size) -> List<Meters> {
  proved require are_joined_up(links) and goal < links.size
  claim never_overestimates(links, goal, result) and never_underestimates(links, goal, result)

  var distances: List<Meters> = List.filled(links.size, out_of_reach)
  distances[goal] = 0
  while take_shortcuts(links, goal, edit distances) {
    invariant are_walkable(links, goal, distances)
    decreases total(distances)
  }

  distances
}

spec fn are_walkable(links: [List<Link>], goal: Size, distances: [Meters]) -> Bool {
  goal < links.size and never_underestimates(links, goal, distances) and distances[goal] == 0
}

spec fn total(distances: [Meters]) -> Int { distances.sum(meters => Int(meters)) }

// Returns whether there were any. The invariants say why the method works: each distance can still
// be walked, each shortcut lowers their total, and a pass that finds none has checked every link.
fn take_shortcuts(links: [List<Link>], goal: Size, edit distances: List<Meters>) -> Bool {
  proved require are_joined_up(links) and are_walkable(links, goal, distances)
  claim are_walkable(links, goal, distances)
  claim if result { total(distances) < total(old distances) }
  claim result or never_overestimates(links, goal, distances)

  var found_one = false
  for start in 0..links.size {
    invariant are_walkable(links, goal, distances)
    invariant total(distances) + (if found_one { 1 } else { 0 }) <= total(old distances)
    invariant found_one
      or every done in 0..start { has_no_shortcut(links[done], distances[done], distances) }

    for at, link in links[start] {
      invariant are_walkable(links, goal, distances)
      invariant total(distances) + (if found_one { 1 } else { 0 }) <= total(old distances)
      invariant found_one
        or every done in 0..start { has_no_shortcut(links[done], distances[done], distances) }
      invariant found_one or has_no_shortcut(links[start][..at], distances[start], distances)

      by_link = crossing_meters + link.meters + distances[link.to]
      if by_link < distances[start] {
        distances[start] = by_link
        found_one = true
      }
    }
  }

  found_one
}

pub fn Streets.has_door(self, door: Door) -> Bool {
  door.left.to < @links.size and door.right.to < @links.size
}

pub fn Streets.distance(self, start: Junction, goal: Junction) -> Meters { @distances[goal][start] }

// The shortest walk from a barrier of `start` to a door, when nothing is closed.
pub fn Streets.distance_to_door(self, start: Junction, door: Door) -> Int {
  by_left = @distance(start, door.left.to) + door.left.meters
  by_right = @distance(start, door.right.to) + door.right.meters
  crossing_meters + min(by_left, by_right)
}

// The shortest walk to a door either goes straight there, or begins with one of the streets.
pub proof fn Streets.has_next_step(self, start: Junction, door: Door) {
  require start < @links.size and @has_door(door) and @distance_to_door(start, door) < out_of_reach

  spec beyond = @distance_to_door(start, door) - crossing_meters
  claim (start == door.left.to and beyond == door.left.meters)
    or (start == door.right.to and beyond == door.right.meters)
    or any link in @links[start] { link.meters + @distance_to_door(link.to, door) <= beyond }
}

// The shortest walk between doors on different streets, when nothing is closed.
pub fn Streets.distance_between(self, from: Door, to: Door) -> Int {
  by_left = from.left.meters + @distance_to_door(from.left.to, to)
  by_right = from.right.meters + @distance_to_door(from.right.to, to)
  min(by_left, by_right)
}

pub fn Streets.link(self, from: Junction, to: Junction) -> Link? {
  @links[from].first_where(link => link.to == to)
}

// Whether two junctions are in the same row or column, so that a way between them needn't turn.
pub fn Streets.are_in_line(self, a: Junction, b: Junction) -> Bool {
  @cells[a].column == @cells[b].column or @cells[a].row == @cells[b].row
}

// How many rows and columns apart two junctions are, whether or not streets join them.
pub fn Streets.blocks_between(self, a: Junction, b: Junction) -> Int {
  (@cells[a].column - @cells[b].column).abs() + (@cells[a].row - @cells[b].row).abs()
}

// Whether these are all junctions of the network, and each has a street to the next.
pub fn Streets.has_route(self, route: [Junction]) -> Bool {
  (route.all(junction => junction < @links.size))
    and every k in 1..route.size { @links[route[k - 1]].any(link => link.to == route[k]) }
}
