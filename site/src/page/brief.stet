// The evening in four figures, beside the pinned plan's.
import fields
import extra/data_table
import ../rules/evening { Evening }
import ./finder
import ./pin
import ./tallies { Tally, pending }
import ./times { hours_in, nearest_minute, rounded_end, time_of_day }
import ./today

table Figure | title: Str {
  hours      | "Hours lost"
  delayed    | "People losing over 5 min"
  worst_home | "Worst home's minutes"
  ends       | "Last band leaves"
}

table Side | title: Str | worst_home: Str {
  shown    | "On show"  | "Worst home"
  pinned   | "Pinned"   | "Pinned plan's worst home"
}

fn column_for(side: Side) -> data_table.Column {
  data_table.column(side.name, side.title, sortable: false, numeric: true, has_data: false)
}

data Line { figure: Figure }
Line is fields.Fields

const lines: List<Line> = Figure.all.map(figure => Line { figure })

// The section takes the focus when Unpin goes.
pub view Brief() {
  live columns = [data_table.column("figure", "Figure", sortable: false)]
    + Side.all.filter(side => side == :shown or pin.is_set).map(column_for)
  live table = data_table.table(lines, line => line.figure.name, @columns)

  <section class="brief" aria-label="The evening in brief" tabindex="-1">
    <h2>"The evening in brief"</h2>
    <data_table.Table table={@table} label="The evening's figures" cards={false}>
      view cell(line, field) {
        match field {
          "shown" => <Amount figure={line.figure} side={:shown} evening={today.evening}/>
          "pinned" => <Amount figure={line.figure} side={:pinned} evening={today.pinned_evening}/>
          else => "{line.figure.title}"
        }
      }
    </data_table.Table>
    <div class="pinning">
      <button class="small" on.click={pin.set()}>"Pin this plan"</button>
      if pin.is_set {
        <button class="small" on.click={pin.swap()}>"Swap"</button>
        <button class="small" on.click={pin.clear()}>"Unpin"</button>
      }
    </div>
    if pin.march is some(pinned) {
      <p class="pinned-key">"The pinned route, stepping off at {time_of_day(pinned.steps_off)}"</p>
      <Fortunes/>
    }
  </section>
}

view Amount(figure: Figure, side: Side, evening: Evening?) {
  if evening is some(known) {
    match figure {
      :hours => "{hours_in(known.lost)}"
      :delayed => "{known.delayed.with_commas()}"
      :worst_home => <WorstHome side={side} evening={known}/>
      :ends => "{time_of_day(rounded_end(known.march))}"
    }
  } else {
    "{pending}"
  }
}

view WorstHome(side: Side, evening: Evening) {
  home = evening.worst_home()
  minutes = nearest_minute(evening.losses[home]).with_commas()

  <button
    id="worst-{side.name}"
    class="plain"
    aria-label="{side.worst_home}, {minutes} minutes"
    on.click={finder.find(home, "worst-{side.name}")}
  >
    {minutes}
  </button>
}

view Fortunes() {
  <dl class="fortunes">
    <Tally count={today.comparison?.better_off}>"Homes better off"</Tally>
    <Tally count={today.comparison?.worse_off}>"Homes worse off"</Tally>
    <Tally count={today.comparison?.about_the_same}>"About the same"</Tally>
  </dl>
  <div class="pinning">
    <Extreme title="Most helped" id="most-helped" home={today.comparison?.most_helped}/>
    <Extreme title="Most hurt" id="most-hurt" home={today.comparison?.most_hurt}/>
  </div>
}

view Extreme(title: Str, id: HtmlName, home: Size?) {
  <button
    id={id}
    class="small"
    disabled={home is none}
    on.click={if home is some(found) { finder.find(found, id) }}
  >
    {title}
  </button>
}
