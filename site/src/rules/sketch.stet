// A route that's being drawn.
import ./streets { Junction, Streets }

// A longer parade would still be marching after the streets had emptied.
pub const most_junctions = 44

// Going back over this many junctions rubs them out. Touching an earlier one does nothing, so that
// a slip of the hand can't undo a long route.
const eraser_reach = 3

// A route never comes back to a junction, since the parade would run into itself. `stroke` is each
// junction that it has been led to in turn, whether or not it could follow.
pub type Sketch { pub readonly junctions: List<Junction> = [], stroke: List<Junction> = [] }
  claim @junctions.size <= most_junctions
  claim every later in 0..@junctions.size {
    every earlier in 0..later { @junctions[earlier] != @junctions[later] }
  }

pub fn Sketch.new() -> Sketch {
  claim every network: Streets { network.has_route(result.junctions) }

  Sketch {}
}

pub fn Sketch.is_full(self) -> Bool { @junctions.size == most_junctions }

// Leads the route to a junction, as a pointer does. It follows the streets for as long as there's a
// fresh junction that's nearer, or rubs out its end if the stroke is going back along it.
pub fn Sketch.reach_for(edit self, network: Streets, target: Junction) {
  require target < network.links.size
  claim (old self).may_become(@junctions, target, network) and @stroke.last() == target

  if @junctions.find(target) is some(at) {
    is_in_reach = @junctions.size - 1 - at <= eraser_reach
    if is_in_reach and @goes_back_to(at, network) { @junctions.truncate(at + 1) }
  } else {
    while not @is_full() and @step_toward(network, target) is some(next) {
      invariant if (old @junctions).is_empty() { @junctions.is_empty() or @junctions == [target] }

      @junctions.push(next)
    }
  }

  @move_stroke_to(target)
}

// Leads the route as the keys do, and returns its end. A pointer can go where the route can't
// follow, but the keys stay at its end, so their next step is always from there.
pub fn Sketch.steer_to(edit self, network: Streets, target: Junction) -> Junction {
  require target < network.links.size
  claim (old self).may_become(@junctions, target, network)
  claim @junctions.last() == result and @stroke.last() == result

  @reach_for(network, target)
  end = @junctions.last() else panic("the route has begun")
  @move_stroke_to(end)
  end
}

fn Sketch.move_stroke_to(edit self, junction: Junction) {
  if @stroke.last() != junction { @stroke.push(junction) }
}

// Whether the stroke would be going back along the route, if it went on to junction number `to`.
fn Sketch.goes_back_to(self, to: Size, network: Streets) -> Bool {
  hand = @stroke.last() else return false
  from = @junctions.find(hand) else return false
  if from <= to { return false }

  // Any other street between the two is one that the route hasn't used, such as a lap's last.
  is_step_back = from == to + 1
  if network.link(hand, @junctions[to]) is not none { return is_step_back }

  @is_quick_stroke(from, to, network) or @takes_back_a_slip(from, to)
}

// A quick stroke skips junctions. Where the route doubles back, the two are fewer blocks apart than
// its streets make them, so the stroke would be a shortcut over the houses or the water.
fn Sketch.is_quick_stroke(self, from: Size, to: Size, network: Streets) -> Bool {
  network.blocks_between(@junctions[from], @junctions[to]) == from - to
}

// A slip over the canal takes the route around by a bridge, through junctions that the stroke never
// touched. The same leap the other way takes that back.
fn Sketch.takes_back_a_slip(self, from: Size, to: Size) -> Bool {
  @junctions[to + 1..from].all(skipped => not @stroke.has(skipped))
}

fn Sketch.step_toward(self, network: Streets, target: Junction) -> Junction? {
  claim if result is some(next) { not @junctions.has(next) }
  claim if result is some(next) {
    match @junctions.last() {
      none => next == target
      some(last) => any link in network.links[last] { link.to == next }
    }
  }

  here = @junctions.last() else return target
  remaining = network.distance(here, target)
  network.links[here]
    .filter(link => not @junctions.has(link.to) and network.distance(link.to, target) < remaining)
    .min_by(link => link.meters + network.distance(link.to, target))?.to
}

// ## The rules of drawing
//
// Each is about a sketch that's led to `target`, and the route that it has `after` that.

spec fn Sketch.may_become(self, after: [Junction], target: Junction, network: Streets) -> Bool {
  (if network.has_route(@junctions) { network.has_route(after) })
    and @grows_when_led_on(after, target, network)
    and @rubs_out_just_its_end(after, target, network)
    and @loses_nothing_unless_led_back(after, target, network)
    and @obeys_a_step_back(after, target)
}

// A route begins where it's told to, and grows when it's led one street further.
spec fn Sketch.grows_when_led_on(
  self,
  after: [Junction],
  target: Junction,
  network: Streets,
) -> Bool {
  last = @junctions.last() else return after == [target]
  if @junctions.size < most_junctions
      and not @junctions.has(target)
      and network.has_route(@junctions)
      and network.links[last].any(link => link.to == target) {
    after.size > @junctions.size
  }
}

// Only going back rubs anything out, and then just the junctions beyond the target. README.md
// promises at most three. That's written out here, so that changing `eraser_reach` fails the proof.
spec fn Sketch.rubs_out_just_its_end(
  self,
  after: [Junction],
  target: Junction,
  network: Streets,
) -> Bool {
  match @junctions.find(target) {
    some(at) if @junctions[at + 1..].size <= 3 and @goes_back_to(at, network) =>
      after == @junctions[..at + 1]
    some(_) => after == @junctions
    none => after.size >= @junctions.size and after[..@junctions.size] == @junctions
  }
}

// Whatever `goes_back_to` says, nothing is lost unless the route is led from one of its junctions
// to an earlier one, and never by a street that it hasn't used.
spec fn Sketch.loses_nothing_unless_led_back(
  self,
  after: [Junction],
  target: Junction,
  network: Streets,
) -> Bool {
  after.size >= @junctions.size or any from in 0..@junctions.size {
    @stroke.last() == @junctions[from] and any to in 0..from {
      target == @junctions[to]
        and (to == from - 1 or network.link(@junctions[from], target) is none)
    }
  }
}

// A step back from its end always rubs out that street.
spec fn Sketch.obeys_a_step_back(self, after: [Junction], target: Junction) -> Bool {
  size = @junctions.size
  if size >= 2 and @stroke.last() == @junctions.last() and target == @junctions[size - 2] {
    after == @junctions[..size - 1]
  }
}
