import ./samples { grid }

fn drawn(targets: [Junction], side: Size = 3) -> List<Junction> {
  network = grid(side)
  var sketch = Sketch()
  for target in targets { sketch.reach_for(network, target) }
  sketch.junctions
}

test "a quick stroke fills in the junctions that it skipped" {
  expect drawn([0, 2, 8]) == [0, 1, 2, 5, 8]
}

test "going back rubs out the last few junctions, but not a whole loop" {
  expect drawn([0, 2, 8, 1]) == [0, 1]
  expect drawn([0, 2, 8, 0]) == [0, 1, 2, 5, 8]
}

test "a quick stroke around a lap for a second time rubs nothing out" {
  expect drawn([0, 1, 4, 3, 0, 4]) == [0, 1, 4, 3]
}

test "the keys stay at the route's end when it can't follow, so a step back still rubs out" {
  network = grid()
  var sketch = Sketch()
  for target in [0, 1, 4, 3] { expect sketch.steer_to(network, target) == target }
  expect sketch.steer_to(network, 0) == 3
  expect sketch.steer_to(network, 4) == 4 and sketch.junctions == [0, 1, 4]
}

test "a route stops at its limit" { expect drawn([0, 19, 399, 380], side: 20).size == 44 }

type Corner = Int where 0 <= it < 16

test "any scribble gives a route along the streets" (targets: List<Corner>) {
  route = drawn(targets.map(target => Junction(target)), side: 4)
  for k in 1..route.size { expect grid(4).link(route[k - 1], route[k]) is not none }
}

test "a hand that keeps to the streets rubs out only by going back along one of the route's" (
  turns: List<u8>,
) {
  network = grid(4)
  var sketch = Sketch(), here: Junction = 5
  sketch.reach_for(network, here)
  for turn in turns {
    next = network.links[here][Int(turn) % network.links[here].size].to
    before = sketch.junctions
    sketch.reach_for(network, next)
    match before.find(next) {
      some(at) if before.get(at + 1) == here and before.size - at <= 4 =>
        expect sketch.junctions == before[..at + 1]
      some(_) => expect sketch.junctions == before
      none => expect sketch.junctions[..before.size] == before
    }

    here = next
  }
}
