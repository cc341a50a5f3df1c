import ./page/clock
import ./page/lineup { LineupEditor }
import ./page/map { TownMap }
import ./page/tallies { Choices, TimeLost, Whereabouts }
import ./page/today
import ./page/transport { Transport }

task keep_time {
  var last_frame = await Window.next_frame()
  loop {
    frame = await Window.next_frame()
    if today.forecast is some(forecast) { clock.advance(frame - last_frame, forecast.ends) }
    last_frame = frame
  }
}

view Page() {
  <main class="dark">
    <header>
      <h1>"Across the Parade"</h1>
      <p>
        "Everyone knows when each crossing will close, and takes the quickest way. Whom will your parade cut off?"
      </p>
    </header>
    <TownMap/>
    <footer><LineupEditor/><Transport/></footer>
    <aside><TimeLost/><Choices/><Whereabouts/></aside>
  </main>
}
