import browser
import ./page/brief { Brief }
import ./page/lineup { LineupEditor }
import ./page/map { TownMap }
import ./page/plan
import ./page/story { HouseholdCard }
import ./page/tallies { Choices, TimeLost, Whereabouts }
import ./page/today
import ./page/tour  // Importing it starts its tasks.
import ./page/transport { Transport }
import ./town/ready_made { ReadyMade }

// In pixels, as in style.css.
const list_padding = 4

view Page() {
  <main class="dark">
    <header>
      <h1>"Across the Parade"</h1>
      <p>
        "Everyone knows when each crossing will close, and takes the quickest way. Whom will your parade cut off?"
      </p>
    </header>
    <TownMap/>
    if today.household is some(household) { <HouseholdCard household={household}/> }
    <footer><LineupEditor/><Transport/></footer>
    <aside><ReadyMadeParades/><OwnParades/><Brief/><TimeLost/><Choices/><Whereabouts/></aside>
  </main>
}

view ReadyMadeParades() {
  <section aria-label="Ready-made parades">
    <h2>"Ready-made parades"</h2>
    <div class="ready-made">
      for ready_made in ReadyMade.all {
        <button
          class="small"
          aria-pressed={plan.origin == :ready_made(ready_made)}
          on.click={plan.adopt(:ready_made(ready_made))}
        >
          {ready_made.title}
        </button>
      }
    </div>
  </section>
}

// The section takes the focus when Remove or Undo goes.
view OwnParades() {
  // Only the list scrolls. On a phone, scroll_into_view would take the page away from the map.
  task bring_into_view {
    run while plan.is_listed
    restart on plan.origin

    await next_draw()
    list = document.element("div.own")
    button = document.element("div.own button[aria-pressed=true]")
    highest = button.offset_top - list_padding
    lowest = button.offset_top + button.offset_height + list_padding - list.client_height
    list.scroll_top = min(max(list.scroll_top, F64(lowest)), F64(highest))
  }

  if plan.own_parades.is_empty() and not plan.can_undo { return }

  <section aria-label="Your parades" tabindex="-1">
    <div class="own-heading">
      <h2>"Your parades"</h2>
      if plan.can_undo {
        <button class="small undo" on.click={plan.undo_removal()}>"Undo"</button>
      }
      if plan.is_listed {
        <button class="small remove" on.click={plan.remove()}>"Remove"</button>
      }
    </div>
    <div class="own">
      for entry in plan.own_parades {
        <button
          class="small"
          aria-label="Parade {entry.page + 1}"
          aria-pressed={plan.origin == :own(entry.page)}
          disabled={not entry.design.fits(plan.island.streets)}
          on.click={plan.adopt(:own(entry.page))}
        >
          "{entry.page + 1}"
        </button>
      }
    </div>
  </section>
}
