// The controls of the clock.
import icons { Icon }
import ../rules/units { minute }
import ./clock { Speed }
import ./playback
import ./times { time_with_pm }
import ./today

pub view Transport() {
  live day_ends = today.forecast?.ends else clock.now + 1
  live minutes = if playback.is_over { @day_ends.ceil_div(minute) } else { clock.now / minute }

  <div class="transport">
    if playback.is_over {
      <button class="icon primary" aria-label="Watch again" on.click={clock.start_again()}>
        <Icon name={icons.rotate_ccw}/>
      </button>
    } else {
      <button
        class="icon"
        aria-label={if clock.is_running { "Pause" } else { "Play" }}
        on.click={clock.toggle()}
      >
        <Icon name={if clock.is_running { icons.pause } else { icons.play }}/>
      </button>
    }
    <span role="timer">{time_with_pm(@minutes * minute)}</span>
    <input
      type="range"
      aria-label="Time of day"
      aria-valuetext={time_with_pm(@minutes * minute)}
      min="0"
      max={@day_ends.ceil_div(minute)}
      value={@minutes}
      on.input={clock.go_to(min(value * minute, @day_ends))}
    />
    <div class="segmented" role="group" aria-label="Speed">
      for speed in Speed.all {
        <button aria-pressed={clock.speed == speed} on.click={clock.set_speed(speed)}>
          "{speed.factor}×"
        </button>
      }
    </div>
  </div>
}
