// The figures beside the map, which are its legend too.
import shading { srgb }
import ../rules/choice { Choice }
import ../rules/units { minute }
import ../scene/crowd { hex_of }
import ../town/residents { population }
import ./legend { Legend }
import ./swatch { Swatch }
import ./today

const hour = 60 * minute

// This stands in for a figure that's being worked out.
pub const pending = "…"

// Less than an hour is given in tenths, so that a short parade doesn't seem to cost nothing.
pub fn hours_in(time: Int) -> Text {
  tenths = (10 * time + hour / 2) / hour
  if time > 0 and tenths < 10 { "0.{tenths}" } else { ((time + hour / 2) / hour).with_commas() }
}

expect [0, 2, 3, 56, 57, 89, 90, 60_000].map(minutes => hours_in(minutes * minute))
  == ["0", "0.0", "0.1", "0.9", "1", "1", "2", "1,000"]

table label_of(made: Choice) -> Str {
  :unhindered => "Lose no time"
  :wait       => "Wait at a barrier"
  :race_ahead => "Race ahead"
  :go_behind  => "Go around behind"
  :use_gap    => "Make for a gap"
  :keep_aside => "Keep to side streets"
}

pub view TimeLost() {
  hours = hours_in(today.report.losses.sum())
  in_all = today.evening.map(evening => hours_in(evening.lost)) else pending

  <section class="lost" aria-label="Time lost">
    <h2>"Time lost"</h2>
    <p class="headline">
      <strong>
        if hours == "1" { "1 hour" } else { "{hours} hours" }
      </strong>
      if today.forecast is not none { " so far, of {in_all} in all" }
    </p>
    <Legend/>
  </section>
}

pub view Choices() {
  <section class="choices" aria-label="Trips begun so far">
    <h2>"Trips begun so far"</h2>
    <dl>
      for made in Choice.all {
        <Tally count={today.report.trips[Int(made)]}>
          <Swatch color={srgb(hex_of(made))}/>{label_of(made)}
        </Tally>
      }
    </dl>
  </section>
}

pub view Whereabouts() {
  census = today.report.census

  <section class="census" aria-label="Where everyone is">
    <h2>"All {population.with_commas()} walkers"</h2>
    <dl>
      <Tally count={census.yet_to_leave}>"Yet to set out"</Tally>
      <Tally count={census.walking}>"Walking"</Tally>
      <Tally count={census.waiting}>"At a barrier"</Tally>
      <Tally count={census.visiting}>"At their errand"</Tally>
      <Tally count={census.home_again}>"Home again"</Tally>
    </dl>
  </section>
}

view Tally(count: Int, children: view()) {
  <div><dt>children()</dt><dd>{count.with_commas()}</dd></div>
}
