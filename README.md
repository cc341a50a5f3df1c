# Across the Parade

A parade crosses an island at dusk while forty thousand people run their errands. They all know when each crossing will close and reopen, so they wait (yellow), race ahead (green), go around behind (blue), make for a gap (lilac) or keep to the side streets (peach). Confetti stays wherever a parade has been, and each home darkens by the minutes that its residents have lost.

- **Drag along the streets** to draw a route of up to 44 junctions, or pick a ready-made one. Left alone, the island puts those on in turn. Your first press, key, turn of the wheel or change to a control ends that tour until a reload.
- **Start** is a green arrow that points the way, and **Finish** is checkered. Each has its name beside it.
- **Set the length, and press between two bands** to open a gap. Each place shows how many hours a gap there would save, and the best is gold. A gap that a shorter parade has no room for comes back when it grows again.
- **Steps off** sets when the parade starts, from 7:00 to 8:00 in steps of 5 minutes, and is 7:15 until you change it. It's one setting for whichever parade is on show, which all tabs share and a reload keeps. The whole parade moves by just that much, the errands stay as they are, and no saved parade is added, altered or removed. The page opens 23 minutes after step-off, and a parade that you choose, draw or watch again runs from step-off.
- **Nobody sets out from home after 8:20, which flatters a late parade.** The page says so under Steps off whenever "Last band leaves" reads later than that.
- **Your parades are kept** in this browser. Each route that you draw, and each ready-made parade that you change, gets a numbered button, and the page opens on the newest. The list scrolls to the one that's put on show.
- **Remove** takes the one on show off the list, and shows the newest that's left, or else High Street. The others keep their numbers, and no number is used again. **Undo** goes back through every removal that this tab has made, latest first, and shows each parade that it puts back. It's offered until none is left, or you reload.
- **Tap a house** to see its worst trip beside the usual way, and to watch that walker make it. A gold ring marks the house, and its card keeps clear of it.
- **The evening in brief** gives the hours lost, the people who lose over 5 minutes on their two trips, the worst home's minutes, and when the last band leaves the last junction. Press the worst home's minutes to find that house and open its card.
- **Trips begun so far** counts each trip from the moment that it begins, under what its walker is going to do. So some can be under "Wait at a barrier" before any barrier has fallen.
- **Pin this plan** keeps a copy of the one on show, with its step-off time, so you can compare two times too. All tabs share it, and a reload keeps it. Its figures stand beside the others, its route is a faint outline, and each card gives its loss too. A home is better or worse off if it loses at least a minute less or more than under the pinned plan, and **Most helped** and **Most hurt** find the extremes. **Change** colors the doorsteps blue for better and orange for worse, until you **Unpin**.
- **A pinned plan doesn't follow Steps off.** It keeps the time that it was pinned with, and says what that is. To compare two parades at a new time, pin one of them again at that time.
- **Swap** shows the pinned plan and pins the other. Steps off goes to the pinned plan's time, and the clock keeps its own. If the pin's own parade has since been changed or removed, it's saved under a new number.
- **With a keyboard,** Tab to the map. The arrows move a marker along the streets, Enter starts a route and sends it off, Escape gives it up, and Space visits each house nearby. + and − zoom, and under "Move the map" the arrows pan.
- **Pause, hurry or scrub the clock.** In a narrow window, its slider has a row of its own. Changing the lineup or the step-off keeps the clock's time, as far as the new day reaches, so you can compare two plans at one moment. Scroll or pinch to zoom in as far as the drummers.

It needs a browser with WebGPU.

    stet run      # serves it at http://127.0.0.1:8080
    stet test     # takes about twenty minutes, since the pictures are drawn in software
    stet prove
    slow/offline.py   # uses the page in a real Chromium, after its server has gone

## The rules

These are proved for any streets, parade, step-off and errands. They're about what's worked out. That the page draws and prints it faithfully, and that the browser's storage keeps it, is only tested. Planning a day is proved never to run forever, though nothing proves that it can't stop with an error (a panic).

- **Nobody crosses a junction while the parade occupies it.** A junction is open exactly when the slowest walker could get across without meeting a band, and walkers enter it only then. The parade passes through just the route's junctions, in order, spaced by the streets' lengths, and each band keeps its place in the lineup. (`Parade.new`, `Lineup.offset`, `Parade.announce`, `Day.new`)
- **The whole parade moves by just the change in its step-off.** With the same route and lineup, each junction closes and reopens that much earlier or later, and the last band leaves that much earlier or later too. (`moves_with_its_step_off`)
- **Each walker takes the earliest arrival.** Both the trip there and the trip home follow the streets, and no other way of walking and waiting gets there sooner. So a walker waits only when no detour is quicker. Nor does anyone wait at a barrier that's up. (`Streets.new`, `search.quickest`, `Day.new`, with the definitions in puzzle.stet)
- **A trip's loss is exactly how much longer it takes than with no parade.** That's never less than its time at barriers. A trip counts under "Lose no time" exactly when it lost none, and under "Wait at a barrier" exactly when it lost some and at least half of that was waiting. (`Day.new`, with the definition in usual.stet)
- **A detour did what its name says.** It's named for a gap exactly when it entered a junction of the route between two closures. Otherwise, one that keeps off the route, or only turns on the outside of its corners, is named for an end if it passes a junction next to one: it races ahead around the finish, and goes behind around the start. Any other that touches the route races ahead only if it entered a junction before its first closure, and goes behind only if it entered one after its last. The rest keep to side streets. (`Day.new`, with the definitions in choice.stet)
- **Everyone who sets out is accounted for.** Every errand gets a trip there and a trip home. At any moment, the counts of those walking, at a barrier, at their errand and home again are exact, and add up to the number who have set out. At the day's end all are home. The day ends when the parade does or the last walker is home, whichever is later. Each trip that has begun is counted once, under its own choice. (`Day.new`, `Census.new`, `trips_by_choice`)
- **A doorstep is charged with its own residents' losses,** all of them and no others, as each trip ends. At the day's end, the doorsteps add up to the day's whole loss. (`losses_by_home`, `Day.lost`)
- **A house's card agrees with its doorstep** at the day's end, since the card is about the whole evening. It counts that home's residents, and tells of the trip of theirs that lost most. (`Household.new`, `card_agrees_with_doorstep`)
- **The evening's four figures are exact,** before they're rounded. The hours add up every trip's loss, the people are those whose two trips lose over 5 minutes in all, and no home loses more than the worst one. "Last band leaves" is the moment that the last junction is clear for good. (`Evening.new`, `Evening.worst_home`, `ends_as_the_last_band_leaves`)
- **A home's change is exactly its loss under one plan less its loss under the other.** The changes add up to the difference between the two totals. Every home is counted once: as better or worse off if it changes by a minute or more, and otherwise as about the same. If any home is better off, the most helped is the one whose loss falls most. If any is worse off, the most hurt is the one whose loss rises most. (`Evening`, `Comparison.new`)
- **Gold marks the unopened gap whose figure saves most.** It shows once every place has its figure, unless none would help. The figures themselves are only tested. (`gaps.best_of`)
- **Confetti is never taken off a street.** Each street that the front has finished is strewn, and no new confetti falls off the route or ahead of the front. What fell under an earlier plan, or before the clock was turned back, is drawn faded, and a reload clears it all. (`Litter.strew`)
- **A drawn route follows the streets, and never comes back to a junction.** It starts where you begin it, and grows when you lead it to a neighboring junction that it hasn't used, up to 44. It loses junctions only when you lead it from one of its junctions to an earlier one, never by a street that it hasn't used, and at most three at a time. A step back from its end always rubs out that street. Making a parade of a drawn route can't panic, unless it's over 2,000 km long. (`Sketch`, `Sketch.reach_for`, `Parade.new`)
- **Saving a parade leaves every other as it was,** including another tab's version of the same one. A new one gets a number that none has had, and so does a change to one that was removed. (`Notebook`, `Notebook.add`, `Notebook.revise`)
- **Removing a parade, or putting it back, leaves every other as it was.** It goes back under its old number, whatever has been done to the others meanwhile. The list has just those that aren't removed. (`Notebook`, `Notebook.remove`, `Notebook.put_back`, `Notebook.entries`)
- **Bringing back a pinned parade of your own alters or removes no saved parade.** It has its old number if that parade is still listed and unchanged, and otherwise gets a new one. (`Notebook.recall`)

These are checked on every call, and would panic:

- That the route which the page hands to `Parade.new` follows the streets. No proof follows a drawn route through the page's vars, and the ready-made ones are only tested. A saved route that doesn't fit the island can't be chosen.
- That a walker's doors are on the island's streets, that some way joins them, that someone lives in a tapped house, that the island has a home, and that two plans that are compared have the same number of homes.

These are only tested:

- The island that the proofs are given: that its streets all join up and are as long as they look, and where its doors are. The proofs also take as given how long a street takes to walk, so the search is compared with a slow flood of walkers that does its own sums.
- That choosing the errands ends, that planning doesn't panic for all 40,000 with the longest parade at 7:00, 7:15 and 8:00 or for 500 with random ones, when a parade is over, and that the cards and doorsteps come from the latest plan.
- Which turns are on the outside of a corner, and which name a detour gets when it passes next to both ends, or is both ahead of the parade and behind it. Every trip's name is compared with a plain model that goes by the drawn streets, for all 40,000 on the ready-made routes and for 3,000 on random ones.
- What a gap would save. Every figure on the page is compared with a day that's planned afresh, for High Street and for a drawn route with one gap open and with three.
- That the page saves each change and offers it back, that Remove and Undo act on the right parade, that Undo reaches every removal, what each tab then shows, and that the length slider forgets no gap.
- That the page hands Steps off to the parade on show and to the clock, keeps and shares it, and says when a parade ends after 8:20. At 7:15, the way and the loss of every trip around the three ready-made parades are compared with a digest.
- That changing Steps off touches no saved parade, that the pin changes only by Pin, Swap or Unpin, that those do nothing else to the saved parades, and which parade Swap shows. Two tabs that act at random are compared with a plain model.
- That the page compares the right two plans, rounds their figures, and gives none from an earlier plan.
- That a house that's found is in view and clear of its card, the colors of changes, and the pinned route's outline.
- That a drawn route goes where the pointer or the arrows do, which strokes that skip junctions count as going back, that a tap picks the house that's drawn there, and how far confetti reaches along the street that the front is in.
- That no walker is drawn inside a band or an occupied junction. All 40,000 are placed at each second that they're near the parade, on the three ready-made routes and a zigzag at 7:15, and on High Street at 7:00 and 8:00. That runs the shader's code on the CPU. A sample of them is checked never to jump along the way.
- That each second lost darkens a doorstep up to 240 minutes, that the legend's six colors stand apart from one another and from the street, and that a sample of roofs have the colors of their losses under each ready-made parade.
- That the tour ends with each way of using the page, and not when the pointer only moves.
- That the clock's slider is at least 160 pixels wide in windows from 320 up, with all of the clock's controls in view, and that a finger can drag it.
- The picture and the page. Tests read the page's figures, and look in the drawn map for the town, the bands, a float, the start and the finish, the barriers, each color of walker, the confetti, the darkened homes and a traced trip. No test looks for the glow or the shadows, and none has run on a real GPU.

## What the brief left open

- Only junctions close. People can walk along the curb beside the bands, and any number can cross at once, so there's no crush and every gap is the same 80 m.
- People keep to the right, but on the parade's streets they keep to their own door's side, and only change sides in an open junction. A band is as wide as its ribbon. A float keeps its width, so its canopy overhangs the curb, and people walk under it.
- Each walker has one pace. To race ahead is to take a detour that beats the parade, and not to run. They leave when they meant to, and stay as long at their errand however late they are.
- A trip crosses at least one junction, so nobody has an errand on their own street.
- A trip with both a wait and a detour is named, and colored from its start, for whichever cost more.
- Turning on the outside of one of the route's corners, by two streets that aren't the route's, isn't crossing it. A detour is named for a gap if it uses one, even for such a turn. Next, one that never crosses the route is named for the end that it passes next to. If that's both, it's the nearer, or the start in a tie. Any other detour that touches the route is named for its closest shave, which may be at such a turn.
- Leading a route to a junction that it has passed changes nothing, unless you go back along its own streets to one of the three before its end. A quick stroke back may skip junctions. One that cuts over the houses or the water, where the route doubles back, rubs out only if you made the same leap on the way out.
- Confetti stays until the page is reloaded.
- Parades have numbers, and no names. The newest is the one with the highest number. A removed one is never listed again unless that's undone, but stays in the browser's storage. Clearing that storage erases them all, and starts the numbers again.
- Another tab goes on showing a parade that was removed, with no Remove, and a change there saves it under a new number. Each tab has its own Undo, which brings a parade back as it was last saved by any tab.
- Every parade has the same scale of doorsteps, which darkens by an equal step from 0 to 10, 30, 60, 120 and 240 minutes, and smoothly in between. A whole house takes that color, and no glow or shadow falls on it. Near the dark end, a few minutes are too little to see, and past 240 it's as dark as it gets, but its card has the true figure.
- Going around the finish counts as racing ahead even once the front has got there, and going around the start counts as going behind even before the tail has left.
- The words Start and Finish keep their size, so they can hide a few houses until you zoom in. One that's over the chosen house fades.
- Finding a house keeps the zoom, unless the house would be among the controls along the map's top or bottom, and then it zooms in until it isn't. The card takes the focus, and closing it with a key goes back to the button. A card moves to the northwest corner while its house is near the map's east side.
- The evening in brief, the comparison and the Change colors are about the whole evening, whatever the clock says. While a plan is being worked out, its figures are "…", a card gives no losses, and under Change every home is gray. The map goes on showing the earlier day until then, and so do the counts of what has happened so far.
- A card gives a loss of under two minutes in seconds, under either plan. The pinned plan's worst home can be pressed too.
- Of homes that tie for worst, most helped or most hurt, the one that's first in the island's list is chosen.
- The pin changes only by Pin, Swap or Unpin, and none of those alters or removes a saved parade. It keeps the gaps that a short parade has no room for, so a change to one of those counts as a change. A saved pin that doesn't fit the island is ignored, and one that was saved with no time steps off at 7:15.
- The word about 8:20 goes by the rounded time, and by the pinned plan's as well as the one on show. It doesn't wait for the figures to be worked out.
- A parade that steps off at 7:00 has its first barriers down just before the clock begins. A saved step-off that the control doesn't offer counts as 7:15.
- The errands are the same every evening, so any change in the time lost comes from the parade and its step-off.

## The code

It's all in site/src.

| Folder | What's in it |
|-|-|
| rules/ | The closures, the search and the accounts, in whole numbers, with their proofs. Start with day.stet. |
| town/ | The island, which is built from a chart of letters, and its residents. |
| scene/ | The shaders. The GPU places every walker from their planned track and the time, which is why the clock can be scrubbed. |
| page/ | The controls, the saved parades, the pin, and the two workers. One plans the day and the pinned plan's evening, and the other weighs the gaps. |

The page uses Stet's look and icons, extra/data_table for the evening's figures, extra/gestures, and the zoom rules and buttons of extra/zoomable. It leaves the `Zoomable` frame, which enlarges its markup and takes drags for panning, where this map has to be redrawn sharp and a drag draws a route. It leaves widgets/shortcuts too, since its only keys are the map's, and they only apply while that has the focus. Undo isn't one of widgets/toasts, which could be dismissed, and would cover the clock's controls for as long as it's offered. Nor does it use extra/undo, which would restore the whole list over another tab's changes.
