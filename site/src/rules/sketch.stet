// A route that's being drawn.
import ./streets { Junction, Streets }

// A longer parade would still be marching after the streets had emptied.
pub const most_junctions = 44

// Going back over this many junctions rubs them out. Touching an earlier one does nothing, so that
// a slip of the hand can't undo a long route.
const eraser_reach = 3

// A route never comes back to a junction, since the parade would run into itself. `stroke` is each
// junction that it has been led to in turn, whether or not it could follow.
pub type Sketch { pub readonly junctions: List<Junction> = [], stroke: List<Junction> = [] }
  claim @junctions.size <= most_junctions
  claim every later in 0..@junctions.size {
    every earlier in 0..later { @junctions[earlier] != @junctions[later] }
  }

pub fn Sketch.new() -> Sketch {
  claim every network: Streets { network.has_route(result.junctions) }

  Sketch {}
}

pub fn Sketch.is_full(self) -> Bool { @junctions.size == most_junctions }

// Follows the streets toward a junction, for as long as there's a fresh one that's nearer to it.
pub fn Sketch.reach_for(edit self, network: Streets, target: Junction) {
  require target < network.links.size
  claim if network.has_route(old @junctions) { network.has_route(@junctions) }

  // Only going back rubs anything out, and then just the few junctions beyond the target.
  spec before = old @junctions
  claim match before.find(target) {
    some(at) if before.size - at <= 4 and (old self).goes_back_to(at, network) =>
      @junctions == before[..at + 1]
    some(_) => @junctions == before
    none => @junctions.size >= before.size and @junctions[..before.size] == before
  }

  // Nothing is lost unless the route is led from one of its junctions to an earlier one, and never
  // by a street that it hasn't used.
  spec hand = (old @stroke).last()
  claim @stroke.last() == target
  claim @junctions.size >= before.size or any from in 0..before.size {
    hand == before[from] and any to in 0..from {
      target == before[to] and (to == from - 1 or network.link(before[from], target) is none)
    }
  }

  // A step back from its end always rubs out that street.
  claim if before.size >= 2 and hand == before.last() and target == before[before.size - 2] {
    @junctions == before[..before.size - 1]
  }

  // A route begins where it's told to, and grows when it's led one street further.
  claim if before.is_empty() { @junctions == [target] }
  claim if before.last() is some(last)
      and before.size < most_junctions
      and not before.has(target)
      and network.has_route(before)
      and network.links[last].any(link => link.to == target) {
    @junctions.size > before.size
  }

  if @junctions.find(target) is some(at) {
    is_in_reach = @junctions.size - 1 - at <= eraser_reach
    if is_in_reach and @goes_back_to(at, network) { @junctions.truncate(at + 1) }
  } else {
    while not @is_full() and @step_toward(network, target) is some(next) { @junctions.push(next) }
  }

  if @stroke.last() != target { @stroke.push(target) }
}

// Whether the stroke would be going back along the route, if it went on to junction number `to`.
fn Sketch.goes_back_to(self, to: Size, network: Streets) -> Bool {
  hand = @stroke.last() else return false
  from = @junctions.find(hand) else return false
  if from <= to { return false }
  if network.link(hand, @junctions[to]) is not none and from > to + 1 { return false }

  // A quick stroke skips junctions. Where the route doubles back, that's a shortcut over the houses
  // or the water, unless the stroke skipped them on its way out too.
  network.blocks_between(hand, @junctions[to]) == from - to
    or @junctions[to + 1..from].all(skipped => not @stroke.has(skipped))
}

fn Sketch.step_toward(self, network: Streets, target: Junction) -> Junction? {
  claim if result is some(next) { not @junctions.has(next) }
  claim if result is some(next) {
    match @junctions.last() {
      none => next == target
      some(last) => any link in network.links[last] { link.to == next }
    }
  }

  here = @junctions.last() else return target
  remaining = network.distance(here, target)
  network.links[here]
    .filter(link => not @junctions.has(link.to) and network.distance(link.to, target) < remaining)
    .min_by(link => link.meters + network.distance(link.to, target))?.to
}
