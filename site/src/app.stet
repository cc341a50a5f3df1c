import ./page/lineup { LineupEditor }
import ./page/map { TownMap }
import ./page/plan
import ./page/story { HouseholdCard }
import ./page/tallies { Choices, TimeLost, Whereabouts }
import ./page/today
import ./page/transport { Transport }
import ./town/tour { Outline }

view Page() {
  <main class="dark">
    <header>
      <h1>"Across the Parade"</h1>
      <p>
        "Everyone knows when each crossing will close, and takes the quickest way. Whom will your parade cut off?"
      </p>
    </header>
    <TownMap/>
    if today.chosen is some(household) { <HouseholdCard chosen={household}/> }
    <footer><LineupEditor/><Transport/></footer>
    <aside><Outlines/><OwnParades/><TimeLost/><Choices/><Whereabouts/></aside>
  </main>
}

view Outlines() {
  <section aria-label="Ready-made parades">
    <h2>"Ready-made parades"</h2>
    <div class="outlines">
      for outline in Outline.all {
        <button
          class="small"
          aria-pressed={plan.origin == :ready_made(outline)}
          on.click={plan.adopt(:ready_made(outline))}
        >
          {outline.title}
        </button>
      }
    </div>
  </section>
}

view OwnParades() {
  if plan.own_designs.is_empty() { return }

  <section aria-label="Your parades">
    <h2>"Your parades"</h2>
    <div class="own">
      for page, design in plan.own_designs key page {
        <button
          class="small"
          aria-label="Parade {page + 1}"
          aria-pressed={plan.origin == :own(page)}
          disabled={not design.fits(plan.island.streets)}
          on.click={plan.adopt(:own(page))}
        >
          "{page + 1}"
        </button>
      }
    </div>
  </section>
}
