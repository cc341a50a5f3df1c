// What the doorsteps' colors stand for.
import shading { Rgb }
import ../rules/units { minute }
import ../scene/doorsteps { change_color, doorstep_color, neutral, shades }
import ./pin
import ./swatch { Swatch }
import ./today

pub table Measure | title: Str {
  lost            | "Minutes lost"
  change          | "Change"
}

const change_marks: List<(Text, Int)> = [
  ("−60", -60), ("−10", -10), ("0", 0), ("+10", 10), ("+60", 60),
]

pub var measure = Measure.lost

// The pin may be taken away by any tab.
task end_comparison {
  run while not pin.is_set

  @measure = :lost
}

pub live home_colors: List<Rgb> = match (@measure, today.comparison) {
  (:lost, _) => today.report.losses.map(doorstep_color)
  (:change, some(known)) => known.changes.map(change_color)
  (:change, none) => List.filled(today.report.losses.size, neutral)
}

pub view Legend() {
  if pin.is_set {
    <div class="measures segmented" role="group" aria-label="What the doorsteps show">
      for choice in Measure.all {
        <button aria-pressed={@measure == choice} on.click={@measure = choice}>
          {choice.title}
        </button>
      }
    </div>
  }
  <figure class="scale">
    if @measure == :lost {
      <figcaption>"Minutes per doorstep"</figcaption>
      for k, shade in shades key k {
        <div>
          <Swatch color={shade.color}/>
          if k == shades.size - 1 { "{shade.minutes}+" } else { "{shade.minutes}" }
        </div>
      }
    } else {
      <figcaption>"Change in minutes lost, over the evening"</figcaption>
      for (label, minutes) in change_marks key minutes {
        <div><Swatch color={change_color(minutes * minute)}/>{label}</div>
      }
    }
  </figure>
}
