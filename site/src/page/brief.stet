// The evening in four figures.
import fields
import extra/data_table
import ../rules/evening { Evening }
import ../rules/units { minute }
import ./clock { nearest_minute, time_of_day }
import ./finder
import ./tallies { hours_in, pending }
import ./today

table Figure | title: Str {
  hours      | "Hours lost"
  delayed    | "People losing over 5 min"
  worst_home | "Worst home's minutes"
  ends       | "Last band leaves"
}

data Line { figure: Figure }
Line is fields.Fields

const lines: List<Line> = Figure.all.map(figure => Line { figure })

pub view Brief() {
  live columns = [
    data_table.column("figure", "Figure", sortable: false),
    data_table.column("shown", "On show", sortable: false, numeric: true, has_data: false),
  ]

  live table = data_table.table(lines, line => line.figure.name, @columns)

  <section class="brief" aria-label="The evening in brief">
    <h2>"The evening in brief"</h2>
    <data_table.Table table={@table} label="The evening's figures" cards={false}>
      view cell(line, field) {
        match field {
          "shown" => <Amount figure={line.figure} evening={today.evening}/>
          else => "{line.figure.title}"
        }
      }
    </data_table.Table>
  </section>
}

view Amount(figure: Figure, evening: Evening?) {
  if evening is some(known) {
    match figure {
      :hours => "{hours_in(known.lost)}"
      :delayed => "{known.delayed.with_commas()}"
      :worst_home => <WorstHome evening={known}/>
      :ends => "{time_of_day(nearest_minute(known.march.ends()) * minute)}"
    }
  } else {
    "{pending}"
  }
}

view WorstHome(evening: Evening) {
  home = evening.worst_home()
  minutes = nearest_minute(evening.losses[home]).with_commas()

  <button
    id="worst"
    class="plain"
    aria-label="Worst home, {minutes} minutes"
    on.click={finder.find(home, "worst")}
  >
    {minutes}
  </button>
}
