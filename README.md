# Across the Parade

This page is for someone who is planning a street festival, and wants a feel for whom it will cut off. You draw a parade's route across an island, set its length and open gaps between its bands. Forty thousand people run their errands around it, and each home darkens by the minutes that its residents lose.

## Try it

Run `stet run` in this folder, and open http://127.0.0.1:8080 in a browser that has WebGPU. On a first visit, this shows who gains from one more gap.

1. Press **High Street**. "The evening in brief" says that it costs 343 hours.
2. Press **Pin this plan**, to keep it for comparison.
3. Under the map, each place between two bands shows what a gap there would save. Wait until one turns gold, and press it. It's behind band 8, and reads −63.
4. The evening now costs 280 hours. The gap leaves 1,045 homes better off, and 317 worse off.
5. Press **Most helped**. That home's card says that they lose 23 minutes, against 46 under the pinned plan.

Then drag along the streets to draw a route of your own, or tap any house to hear its story.

## What is proved, and what is only tested

It's proved that nobody crosses a junction while the parade is in it, that each walker takes the earliest arrival, and that every walker and every lost minute is accounted for. [The rules](#the-rules) mark these and the others as **Proved**, with the names to look for in site/src/rules. They hold for any streets, parade, step-off and errands.

The proofs are about what's worked out. The rules that aren't marked rely on tests alone, and so does all of this:

- The page prints and draws what was worked out, for the right plan, and the browser's storage keeps it. A drag, a key or a tap goes to the junction or the house that's drawn there. Tests read the page and the map's pixels. None looks for the glow or the shadows, and none has run on a real GPU or phone.
- The island's streets all join up and are as long as they look, and its doors are where they should be. The proofs take a street's walking time as given, so the search is also compared with a slow flood of walkers.
- Choosing the errands ends, and planning doesn't stop with an error (a panic). That's tried for all 40,000 with the longest parade at 7:00, 7:15 and 8:00, and for 500 with random ones. It's proved only that planning a day never runs forever.
- Every trip's name agrees with a plain model, for all 40,000 on the ready-made routes and for 3,000 on random ones. On the ready-made routes, their ways and losses match a digest.
- Nobody is drawn inside the parade. The shader's code is run on the CPU for all 40,000, at each second that they're near one of six parades.
- Each gap's figure agrees with a day that's planned afresh, for High Street and for a drawn route.
- Saving, Remove, Undo, the pin and Steps off agree with plain models of two tabs that act at random.

A few things are checked on every call, and would panic. A parade's route has to follow the streets, a walker's doors have to be on streets that join up, the island has to have a home, a tapped house has to have a resident, and two plans that are compared have to have the same number of homes.

## Known limits

- A parade before 7:15 is flattered, since nobody is out before 7:00.
- A slip of the pointer over the canal can take the route around by a bridge, and coming straight back doesn't always rub that out.
- On a phone, a swipe that starts on a slider sets it, and the word Start can hide the finish.
- A saved list that can't be read opens as empty, with no word.
- A gap's spoken name has no figure, and doesn't say that it's the best. In high contrast, the lineup's bands vanish.
- Pressing "Watch again" by keyboard drops the focus.
- Under 1% of detours arrive no sooner than waiting would.

## The rules

### The parade

- **Proved:** The parade passes through just the route's junctions, in order, spaced by the streets' lengths, and each band keeps its place. A junction is open exactly when the slowest walker could get across without meeting a band, and walkers enter it only then. (`Parade.new`, `Lineup.offset`, `Parade.announce`, `Day.new`)
- Only junctions close, and any number can cross at once, so every gap is the same 80 m. A gap that a shorter parade has no room for comes back when it grows.
- **Proved:** Once every place has its figure, gold marks the unopened gap whose figure saves most, unless none would help. (`gaps.best_of`)
- **Steps off** runs from 7:00 to 8:00 in steps of 5 minutes. It begins at 7:15, and a saved time that it doesn't offer counts as that. It's one setting for whichever parade is on show, which all tabs share and a reload keeps, and it touches no saved parade. At 7:00, the first barriers are down just before the clock begins.
- **Proved:** A change of step-off moves every closure, and the parade's end, by just that much. (`moves_with_its_step_off`)
- Nobody sets out from home after 8:20, which flatters a late parade. The page says so at once whenever "Last band leaves", as it's rounded, is later than that for the plan on show or the pinned one.

### The walkers

- The errands are the same every evening, and none is on the walker's own street. Each walker has one pace, so to race ahead is to take a detour, and not to run. They leave when they meant to, and stay as long however late they are.
- **Proved:** Each trip follows the streets, and no other way of walking and waiting arrives sooner. So a walker waits only when no detour is quicker, and never at a barrier that's up. (`Streets.new`, `search.quickest`, `Day.new`, puzzle.stet)
- **Proved:** A trip's loss is exactly how much longer it takes than with no parade, and is never less than its time at barriers. (`Day.new`, usual.stet)
- **Proved:** Every errand gets a trip there and a trip home. At any moment, the counts of those walking, at a barrier, at their errand and home again are exact, and add up to those who have set out. The day ends when the parade does or the last walker is home, whichever is later, and then all are home. (`Day.new`, `Census.new`)
- People keep to the right. On the parade's streets they keep to their own door's curb, under the floats' canopies, and only change sides in an open junction. A band is as wide as its ribbon, and no walker jumps from one place to another.

### A trip's name

A trip takes the first of these names that fits, and has that color from its start.

1. It **loses no time**.
2. It **waits at a barrier** (yellow), if at least half of its loss was waiting.
3. It **makes for a gap** (lilac), if it entered a junction of the route between two closures.
4. If it never crosses the route, but passes a junction next to an end, it **races ahead** (green) around the finish or **goes around behind** (blue) at the start, wherever the parade is by then. Turning on the outside of a corner, by two streets that aren't the route's, isn't crossing. If it passes both ends, the nearer counts, or the start in a tie.
5. If it touches the route, even at such a turn, its closest shave decides. It **races ahead** if that was before the junction's first closure, and **goes around behind** if it was after its last.
6. It **keeps to the side streets** (peach).

**Proved:** Names follow this order, and each trip did what its name says. Which turns are outside a corner, which end is nearer and which shave is closest are only tested. (`Day.new`, choice.stet)

**Proved:** "Trips begun so far" counts each trip once, under its name, from the moment that it begins. So some can be counted as waiting before any barrier has fallen. (`trips_by_choice`)

### Drawing a route

- **Proved:** A route follows the streets, and never comes back to a junction. It starts where you begin it, and grows when you lead it to a neighboring junction that it hasn't used, up to 44. Making a parade of it can't panic, unless it's over 2,000 km long. (`Sketch`, `Sketch.may_become`, `Parade.new`)
- **Proved:** It's rubbed out only when you lead it from one of its junctions to an earlier one, never by a street that it hasn't used, and by at most three junctions at a time. A step back from its end always rubs out that street. (`Sketch.may_become`)
- A quick stroke back may skip junctions. One that cuts over the houses or the water, where the route doubles back, rubs out only if you made the same leap on the way out.
- With a keyboard, Tab to the map. The arrows move a marker along the streets, Enter starts a route and sends it off, Escape gives it up, and Space visits each house nearby. + and − zoom, and under "Move the map" the arrows pan.

### Your parades

- Each route that you draw, and each ready-made parade that you change, is kept in this browser under a numbered button. The page opens on the newest, which has the highest number, and the list scrolls to the one that's put on show. A saved route that doesn't fit the island can't be chosen. Clearing the browser's storage erases them all, and starts the numbers again.
- **Proved:** Saving a parade leaves every other as it was, including another tab's version of it. A new one gets a number that none has had, and so does a change to one that was removed. (`Notebook.add`, `Notebook.revise`)
- **Remove** takes the one on show off the list, though it stays in storage, and shows the newest that's left, or else High Street. Another tab goes on showing it, with no Remove.
- **Undo** goes back through this tab's removals, latest first, and shows each parade as any tab last saved it. It's offered until none is left, or you reload.
- **Proved:** Removing a parade, or putting it back, leaves every other as it was. It goes back under its old number, and the list has just those that aren't removed. (`Notebook`, `Notebook.remove`, `Notebook.put_back`, `Notebook.entries`)

### The figures and the houses

- **Proved:** Before they're rounded, the evening's four figures are exact. The hours add up every trip's loss, the people are those whose two trips lose over 5 minutes in all, no home loses more than the worst one, and the last band leaves when the last junction is clear for good. (`Evening.new`, `Evening.worst_home`, `ends_as_the_last_band_leaves`)
- **Proved:** A doorstep is charged with all of its own residents' losses and no others, as each trip ends. At the day's end, the doorsteps add up to the whole loss. (`losses_by_home`, `Day.lost`)
- A whole house darkens smoothly, by an equal step from 0 to 10, 30, 60, 120 and 240 minutes and no further, whatever the parade. Near the dark end, only its card shows a few minutes' difference. No glow or shadow falls on a house, and the legend's six colors stand apart from one another and from the street.
- **Proved:** A house's card counts its residents, tells of the trip of theirs that lost most, and agrees with its doorstep at the day's end. (`Household.new`, `card_agrees_with_doorstep`)
- The card gives a loss of under two minutes in seconds, traces that trip beside the usual way, and lets you watch it. A gold ring marks the house. The card keeps clear of that, moving to the northwest corner while the house is near the map's east side.
- Pressing either plan's worst home, **Most helped** or **Most hurt** finds that house, or the first in the island's list if several tie. The map zooms in only if the house would be among its controls. The card takes the focus, and closing it with a key goes back to the button.
- The four figures, the cards and the comparison are about the whole evening, whatever the clock says. While a plan is being worked out, its figures are "…", a card gives no losses, and under Change every home is gray. The map and the counts so far go on showing the earlier day.

### The pin

- **Pin this plan** keeps a copy of the one on show, which all tabs share and a reload keeps. Only Pin, Swap and Unpin change it, and none of them alters or removes a saved parade. A saved pin that doesn't fit the island is ignored.
- The pin keeps its own step-off, and says what that is, so you can compare two times. To compare two parades at a new time, pin one of them again. A pin that was saved with no time steps off at 7:15.
- Its figures stand beside the others, its route is a faint outline, and each card gives its loss too. **Change** colors the doorsteps blue for better and orange for worse, until you unpin.
- **Proved:** A home's change is its loss under one plan less its loss under the other, and the changes add up to the difference between the totals. Each home is counted once, as better or worse off if it changes by a minute or more, and otherwise as about the same. If any is better off, the most helped is the one whose loss falls most, and likewise for the most hurt. (`Evening`, `Comparison.new`)
- **Swap** shows the pinned plan, sets Steps off to its time, and pins the other.
- **Proved:** A parade of your own that's brought back from the pin has its old number if it's still listed and unchanged, even in the gaps that it has no room for. Otherwise it gets a new one, and the rest stay as they were. (`Notebook.recall`)

### The clock and the map

- The page opens 23 minutes after step-off, and a parade that you choose, draw or watch again runs from step-off. Changing the lineup or the step-off, or swapping, keeps the clock's time, as far as the new day reaches.
- You can pause, hurry or scrub the clock. In windows from 320 pixels up, its controls are all in view and its slider is at least 160 wide, on a row of its own if need be.
- Left alone, the island puts on the ready-made parades in turn. A press, a key, a turn of the wheel or a change to a control ends that tour until a reload, and moving the pointer doesn't.
- Scroll or pinch to zoom in as far as the drummers. The start is a green arrow that points the way, and the finish is checkered. Their names keep their size, so they can hide a few houses, but one that's over the chosen house fades.
- **Proved:** Confetti is never taken off a street. Each street that the front has finished is strewn, and none falls off the route or ahead of the front. (`Litter.strew`)
- Confetti that fell under an earlier plan, or before the clock was turned back, is faded, and a reload clears it all.

## The code

    stet prove        # proves the claims
    stet test         # takes about twenty minutes, since the pictures are drawn in software
    slow/offline.py   # uses the page in a real Chromium, after its server has gone

It's all in site/src. The page's tests are at its top, in a file for each subject, and a module's own are beside it.

| Folder | What's in it |
|-|-|
| rules/ | The closures, the search and the accounts, in whole numbers, with their proofs. Start with day.stet. |
| town/ | The island, which is built from a chart of letters, its residents and the ready-made parades. |
| scene/ | The shaders. The GPU places every walker from their planned track and the time, which is why the clock can be scrubbed. |
| page/ | The controls, the saved parades, the pin, and the two workers. The one in today.stet plans the day, and the one in advice.stet weighs the gaps. |
| helpers/ | What tests share: using the page, waiting for it, reading its words, looking at its map, and making and storing parades. |

The page uses Stet's look and icons, extra/data_table for the evening's figures, extra/gestures, and the zoom rules and buttons of extra/zoomable. It leaves the `Zoomable` frame, which enlarges its markup and takes drags for panning, where this map has to be redrawn sharp and a drag draws a route. It leaves widgets/shortcuts too, since its only keys are the map's, and they only apply while that has the focus. Undo isn't one of widgets/toasts, which could be dismissed, and would cover the clock's controls for as long as it's offered. Nor does it use extra/undo, which would restore the whole list over another tab's changes.
