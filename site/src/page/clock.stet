// The day's clock.
import ../rules/units { Time, minute }
import ./step_off

const hurried_factor = 200

// How many times faster than life the day goes by.
pub table Speed | factor: Int {
  stroll        | 5
  march         | 20
  dash          | 90
}

// The page opens with the parade well under way.
pub var now: Time = step_off.time + 23 * minute
pub var speed = Speed.march
pub var is_running = true

// A hidden tab gets no frames, so a long gap between two counts as a short one.
pub fn advance(real_milliseconds: F64, day_ends: Time, is_hurried: Bool) {
  factor = if not @is_running { 0 } else if is_hurried { hurried_factor } else { @speed.factor }
  passed = (min(real_milliseconds, 250.0) * F64(factor)).to_int_clamped()
  @now = min(@now + passed, day_ends)
}

pub fn go_to(time: Time) { @now = time }

pub fn start_again() { play_from(step_off.time) }

pub fn play_from(time: Time) {
  @now = time
  @is_running = true
}

pub fn toggle() { @is_running = not @is_running }

pub fn set_speed(chosen: Speed) { @speed = chosen }
