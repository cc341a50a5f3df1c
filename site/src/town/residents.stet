// The people who live on the island, and the errand that each has today. They're the same on every
// day, so that any change in what they lose comes from the parade.
import shading { random }
import ../rules/day { Errand }
import ../rules/streets { Door }
import ../rules/trip { Journey }
import ../rules/units { briskest_pace, minute, slowest_pace }
import ./terrace { Building }
import ./town { Town }

pub const population = 40_000

pub const last_departure = 80 * minute

// This uses shading's hash, since std's generator needs 64-bit numbers, which are slow in a page.
type Dice { rolls: Size = 0 }

fn Dice.below(edit self, limit: Size) -> Size {
  @rolls += 1
  (F64(random(@rolls)) * F64(limit)).to_int_clamped()
}

// The homes take turns, so that each has the same number of residents, give or take one.
pub fn errands(town: Town, count: Size = population) -> List<Errand> {
  buildings = town.buildings()
  var dice = Dice {}, all = List<Errand>()
  for resident in 0..count {
    home = resident % town.homes.size
    destination = choose_destination(town, buildings, home, edit dice)
    outward = Journey {
      from: buildings[home].door,
      to: buildings[destination].door,
      departs: dice.below(last_departure),
      pace: briskest_pace + dice.below(slowest_pace - briskest_pace + 1),
    }

    all.push(Errand { home, destination, outward, stay: 2 * minute + dice.below(8 * minute) })
  }

  all
}

// A resident thinks of a few places and goes to the nearest, so most walks are short but some cross
// the whole island.
fn choose_destination(town: Town, buildings: [Building], home: Size, edit dice: Dice) -> Size {
  door = buildings[home].door
  loop {
    ideas = List.filled_by(1 + dice.below(4), _ => any_destination(town, edit dice))
    nearest = ideas
      .filter(idea => not share_a_street(door, buildings[idea].door))
      .min_by(idea => town.streets.distance_between(door, buildings[idea].door))
    if nearest is some(destination) { return destination }
  }
}

// Three errands in ten are to a friend, four to a shop and three to a market.
fn any_destination(town: Town, edit dice: Dice) -> Size {
  match dice.below(10) {
    0..=2 => dice.below(town.homes.size)
    3..=6 => town.homes.size + dice.below(town.shops.size)
    else => town.homes.size + town.shops.size + dice.below(town.stalls.size)
  }
}

// A trip always crosses a junction, so nobody is sent to a door on their own street.
fn share_a_street(a: Door, b: Door) -> Bool {
  ends = (a.left.to, a.right.to)
  ends == (b.left.to, b.right.to) or ends == (b.right.to, b.left.to)
}
