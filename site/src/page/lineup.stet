// The controls for the parade's length, its step-off and its gaps.
import ../rules/parade { Parade, most_bands }
import ../rules/units { minute }
import ../scene/bands { uniform_of }
import ../town/residents { last_departure }
import ./advice
import ./pin
import ./plan
import ./step_off
import ./swatch { Swatch }
import ./times { rounded_end, signed_hours, time_of_day, time_with_pm }

pub view LineupEditor() {
  <section class="lineup" aria-label="Bands and gaps">
    <div class="length">
      <label>
        "Length"
        <input
          type="range"
          min="1"
          max={most_bands}
          value={plan.lineup.band_count()}
          on.input={plan.set_band_count(value)}
        />
      </label>
      <span class="size">
        "{plan.lineup.band_count().with_noun("band", "bands")}, {plan.lineup.meters().with_commas()} m"
      </span>
    </div>
    <StepsOff/>
    <p class="hint">
      "Press between two bands to open a gap. Each shows the change in hours lost."
    </p>
    <div class="bands">
      <span class="front">"◀ Front"</span>
      <Swatch color={uniform_of(0)}/>
      for band, is_open in plan.lineup.gaps key band {
        <Gap band={band} is_open={is_open}/>
        <Swatch color={uniform_of(band + 1)}/>
      }
    </div>
  </section>
}

fn ends_late(march: Parade) -> Bool { rounded_end(march) > last_departure }

view StepsOff() {
  <div class="step-off">
    <label>
      "Steps off"
      <input
        type="range"
        aria-valuetext={time_with_pm(step_off.time)}
        min="0"
        max={step_off.latest / minute}
        step={step_off.spacing / minute}
        value={step_off.time / minute}
        on.input={step_off.set(value * minute)}
      />
    </label>
    <span class="time">{time_of_day(step_off.time)}</span>
  </div>
  <p class="late" aria-live="polite">
    if ends_late(plan.march) or (pin.march is some(pinned) and ends_late(pinned)) {
      "Nobody sets out after {time_of_day(last_departure)}, flattering late parades."
    }
  </p>
}

view Gap(band: Size, is_open: Bool) {
  <button
    class="plain gap"
    class.best={advice.best_gap == band}
    aria-label="Gap behind band {band + 1}"
    aria-pressed={is_open}
    on.click={plan.toggle_gap(band)}
  >
    if is_open {
      "gap"
    } else if advice.changes.get(band) is some(change) {
      {signed_hours(change)}
    } else {
      "+"
    }
  </button>
}
