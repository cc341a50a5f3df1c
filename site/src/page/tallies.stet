// The figures beside the map, which are its legend too.
import shading { srgb }
import ../rules/choice { Choice }
import ../scene/crowd { hex_of }
import ../town/residents { population }
import ./legend { Legend }
import ./swatch { Swatch }
import ./times { hours_in, hours_with_noun }
import ./today

// This stands in for a figure that's being worked out.
pub const pending = "…"

table label_of(made: Choice) -> Str {
  :unhindered => "Lose no time"
  :wait       => "Wait at a barrier"
  :race_ahead => "Race ahead"
  :go_behind  => "Go around behind"
  :use_gap    => "Make for a gap"
  :keep_aside => "Keep to side streets"
}

pub view TimeLost() {
  in_all = today.evening.map(evening => hours_in(evening.lost)) else pending

  <section class="lost" aria-label="Time lost">
    <h2>"Time lost"</h2>
    <p class="headline">
      <strong>{hours_with_noun(today.report.losses.sum())}</strong>
      if today.forecast is not none { " so far, of {in_all} in all" }
    </p>
    <Legend/>
  </section>
}

pub view Choices() {
  <section class="choices" aria-label="Trips begun so far">
    <h2>"Trips begun so far"</h2>
    <dl>
      for made in Choice.all {
        <Tally count={today.report.trips[Int(made)]}>
          <Swatch color={srgb(hex_of(made))}/>{label_of(made)}
        </Tally>
      }
    </dl>
  </section>
}

pub view Whereabouts() {
  census = today.report.census

  <section class="census" aria-label="Where everyone is">
    <h2>"All {population.with_commas()} walkers"</h2>
    <dl>
      <Tally count={census.yet_to_leave}>"Yet to set out"</Tally>
      <Tally count={census.walking}>"Walking"</Tally>
      <Tally count={census.waiting}>"At a barrier"</Tally>
      <Tally count={census.visiting}>"At their errand"</Tally>
      <Tally count={census.home_again}>"Home again"</Tally>
    </dl>
  </section>
}

// `count` is none while it's being worked out.
pub view Tally(count: Int?, children: view()) {
  <div><dt>children()</dt><dd>{count.map(known => known.with_commas()) else pending}</dd></div>
}
