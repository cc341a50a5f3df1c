// Runs the clock through the day that's on show.
import ../rules/units { minute }
import ./clock
import ./confetti
import ./today

pub live is_over = today.forecast is some(shown) and clock.now >= shown.ends

// There's little to see once the parade has been gone a while, unless a walker is being followed.
pub live is_hurrying = clock.is_running
  and today.forecast is some(shown)
  and clock.now > shown.march.ends() + 5 * minute
  and today.household is none

task keep_time {
  var last_frame = await Window.next_frame()
  loop {
    frame = await Window.next_frame()
    pass_time(frame - last_frame)
    last_frame = frame
  }
}

fn pass_time(real_milliseconds: F64) {
  shown = today.forecast else return
  clock.advance(real_milliseconds, shown.ends, @is_hurrying)
  confetti.strew(shown.march, clock.now)
}
