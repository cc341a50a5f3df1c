import ./page/lineup { LineupEditor }
import ./page/map { TownMap }
import ./page/plan
import ./page/story { HouseholdCard }
import ./page/tallies { Choices, TimeLost, Whereabouts }
import ./page/today
import ./page/transport { Transport }
import ./town/tour { Outline }

view Page() {
  <main class="dark">
    <header>
      <h1>"Across the Parade"</h1>
      <p>
        "Everyone knows when each crossing will close, and takes the quickest way. Whom will your parade cut off?"
      </p>
    </header>
    <TownMap/>
    if today.chosen is some(household) { <HouseholdCard chosen={household}/> }
    <footer><LineupEditor/><Transport/></footer>
    <aside><Outlines/><TimeLost/><Choices/><Whereabouts/></aside>
  </main>
}

view Outlines() {
  <section aria-label="Ready-made parades">
    <h2>"Ready-made parades"</h2>
    <div class="outlines">
      for outline in Outline.all {
        <button
          class="small"
          aria-pressed={plan.ready_made == outline}
          on.click={plan.adopt(outline)}
        >
          {outline.title}
        </button>
      }
    </div>
  </section>
}
