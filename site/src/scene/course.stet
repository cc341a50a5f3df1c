// Where a parade's route runs on the map.
import shading { Vec2 }
import ../rules/parade { Parade, march_pace }
import ../rules/units { Time }
import ../town/terrace { junction_radius }
import ../town/town { Town }

// The parade keeps within this many meters of the middle of the street.
pub const lane = 6.0

// The middle of a junction, and how far along the route that is.
pub data Bend { at: Vec2, meters: F32 }

pub type Course { pub readonly bends: List<Bend> } where bends.size >= 2

pub fn Course.new(town: Town, march: Parade) -> Course {
  Course {
    bends: march.stops.map(stop => Bend {
      at: town.junctions[stop.junction],
      meters: F32(stop.begins) + junction_radius,
    }),
  }
}

pub fn marched_by(march: Parade, now: Time) -> F32 { F32(now - march.steps_off) / F32(march_pace) }

pub fn Course.meters(self) -> F32 { @bends[@bends.size - 1].meters + junction_radius }

// A place on the route, and the way that it's going there.
pub data Pose { at: Vec2, heading: Vec2 }

// Looking a little way ahead and behind rounds off the corners, so that a band wheels around them.
pub fn Course.pose(self, meters: F32) -> Pose {
  (behind, here, ahead) = (@place(meters - 7), @place(meters), @place(meters + 7))
  Pose { at: (behind + here + ahead) / 3, heading: (ahead - behind).normalize_or_zero() }
}

fn Course.place(self, meters: F32) -> Vec2 {
  next = @bends.partition_point(bend => bend.meters < meters).clamp(1, @bends.size - 1)
  (from, to) = (@bends[next - 1], @bends[next])
  from.at.mix(to.at, (meters - from.meters) / (to.meters - from.meters))
}
