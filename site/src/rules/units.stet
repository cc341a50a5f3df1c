// The rules count in whole numbers, so that they can be proved exactly.

pub const second = 1000
pub const minute = 60 * second

// This is over eleven days, and stands for a time that never comes.
pub const end_of_time = 1_000_000_000

// Milliseconds, either since the day began or between two of its moments.
pub type Time = Int where 0 <= it <= end_of_time

// This stands for the distance to a place that can't be reached. Nobody could walk so far before
// the end of time.
pub const out_of_reach = 2_000_000

pub type Meters = Int where 0 <= it <= out_of_reach

pub const briskest_pace = 600
pub const slowest_pace = 900

// The milliseconds that a walker takes over a meter.
pub type Pace = Int where briskest_pace <= it <= slowest_pace
