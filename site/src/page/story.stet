// A card about the household whose doorstep was tapped.
import icons { Icon }
import ../rules/choice { Choice }
import ../rules/household { Household }
import ./clock
import ./finder
import ./map
import ./pin
import ./tallies { pending }
import ./times { in_words, time_of_day }
import ./today

// The pixels that a card and its margins usually take across the map.
const usual_room = 264.0

table deed(made: Choice) -> Str {
  :unhindered => "walks straight there"
  :wait       => "waits at a barrier"
  :race_ahead => "races ahead of the parade"
  :go_behind  => "goes around behind the parade"
  :use_gap    => "makes for a gap"
  :keep_aside => "keeps to the side streets"
}

pub view HouseholdCard(household: Household) {
  // The card leaves the northeast corner if its house is on that side, and narrows if it has to.
  is_west = map.ring is some(ring) and ring.room_east < min(usual_room, ring.room_west)
  room = map.ring.map(ring => if is_west { ring.room_west } else { ring.room_east }) else usual_room

  <section
    id="story"
    tabindex="-1"
    class="story"
    class.west={is_west}
    style.--room="{room}px"
    aria-label="The chosen doorstep"
  >
    <button
      class="icon ghost small"
      aria-label="Close"
      on.click={finder.close_card(event.click_count == 0)}
    >
      <Icon name={icons.x}/>
    </button>
    <h2>"{household.residents} people live here"</h2>
    // An earlier plan's story keeps its room, or on a phone the controls below would jump.
    if today.is_being_worked_out { <p class="working">"Working out their evening{pending}"</p> }
    <div class.outdated={today.is_being_worked_out}><Losses household={household}/></div>
  </section>
}

view Losses(household: Household) {
  leg = household.worst.leg

  if household.lost == 0 {
    <p>"The parade costs none of them any time."</p>
    <PinnedLoss home={household.home}/>
  } else {
    who = if pin.is_set { "In the plan on show, the unluckiest" } else { "The unluckiest" }
    going = if household.worst.to == household.home { "starts home" } else { "sets out" }
    <p>"Over the evening, they lose {in_words(household.lost)} between them."</p>
    <PinnedLoss home={household.home}/>
    <p>
      "{who} {going} at {time_of_day(leg.journey.departs)}, {deed(leg.choice)} and loses {in_words(leg.lost)}. Dots show the usual way."
    </p>
    <button class="small" on.click={clock.play_from(leg.journey.departs)}>"Watch that trip"</button>
  }
}

view PinnedLoss(home: Size) {
  if not pin.is_set { return }

  <p class="pinned-loss">
    match today.pinned_evening.map(evening => evening.losses[home]) {
      none => "Working out the pinned plan{pending}"
      some(0) => "Under the pinned plan, they lose no time."
      some(lost) => "Under the pinned plan, they lose {in_words(lost)}."
    }
  </p>
}
