import ./page/lineup { LineupEditor }
import ./page/map { TownMap }
import ./page/tallies { Choices, TimeLost, Whereabouts }
import ./page/transport { Transport }

view Page() {
  <main class="dark">
    <header>
      <h1>"Across the Parade"</h1>
      <p>
        "Everyone knows when each crossing will close, and takes the quickest way. Whom will your parade cut off?"
      </p>
    </header>
    <TownMap/>
    <footer><LineupEditor/><Transport/></footer>
    <aside><TimeLost/><Choices/><Whereabouts/></aside>
  </main>
}
