# Across the Parade

A parade crosses an island at dusk while forty thousand people run their errands. They all know when each crossing will close and reopen, so they wait (yellow), race ahead (green), go around behind (blue) or make for a gap (lilac). Confetti stays wherever a parade has been, and each home darkens by the minutes that its residents have lost.

- **Drag along the streets** to draw a route of up to 44 junctions, or pick a ready-made one. Left alone, the island puts those on in turn.
- **Set the length, and press between two bands** to open a gap. Each place shows how many hours a gap there would save, and the best is gold.
- **Tap a house** to see its worst trip beside the usual way, and to watch that walker make it.
- **Pause, hurry or scrub the clock.** Changing the lineup keeps the time, so you can compare two plans at one moment. Scroll or pinch to zoom in as far as the drummers.

It needs a browser with WebGPU.

    stet run      # serves it at http://127.0.0.1:8080
    stet test     # takes a few minutes, since the pictures are drawn in software
    stet prove

## The rules

These are proved for any streets, parade and errands. They're about calls that return: nothing proves that planning ends, or that it never panics.

- **Nobody crosses a junction while the parade occupies it.** A junction is open exactly when the slowest walker could get across without sharing it with a band, and every crossing in a day's plan begins at such a moment. (`Parade.announce`, `Day.new`)
- **Each walker takes the earliest arrival.** Both the trip there and the trip home follow the streets, and no other way of walking and waiting gets there sooner. So a walker waits only when no detour is quicker. Nor does anyone wait at a barrier that's up. (`search.quickest`, `Day.new`, with the definitions in puzzle.stet)
- **Everyone who sets out is accounted for.** Every errand gets a trip there and a trip home. At any moment, the counts of those walking, waiting, at their errand and home again add up to the number who have set out, and at the day's end all are home. (`Day.new`, `Census.new`)
- **A doorstep is charged with its own residents' losses,** all of them and no others, as each trip ends. (`losses_by_home`)
- **Confetti is never taken off a street,** and **a drawn route never comes back to a junction.** (`Litter.strew`, `Sketch`)

These are only tested:

- Which streets join which junctions, how far each band is behind the front, how far each junction is along the route, and how long a street takes to walk. The proofs take those as given. The search is also compared with a slow flood of walkers that does its own sums.
- That a trip's loss is its delay against a day with no parade, which of the four counts a walker falls in, and what their choice is called.
- That the island's streets all join up, and that planning finishes for all 40,000 with the longest parade.
- That a drawn route follows the streets, how far the confetti reaches, and what a gap would save.
- The picture and the page. Tests check that no walker is drawn in an occupied junction or jumps along the way, read the page's figures, and look in the drawn map for the town, the bands, a float, the barriers, each color of walker, the confetti, the darkened homes and a traced trip. No test looks for the glow or the shadows, and none has run on a real GPU.

## What the brief left open

- Only junctions close. People can walk along the curb beside the bands, and any number can cross at once, so there's no crush and every gap is the same 80 m.
- Each walker has one pace. To race ahead is to take a detour that beats the parade, and not to run. They leave when they meant to, and stay as long at their errand however late they are.
- A trip crosses at least one junction, so nobody has an errand on their own street.
- A trip with both a wait and a detour is named, and colored from its start, for whichever cost more.
- The errands are the same every evening, so any change in the time lost comes from the parade.

## The code

It's all in site/src.

| Folder | What's in it |
|-|-|
| rules/ | The closures, the search and the accounts, in whole numbers, with their proofs. Start with day.stet. |
| town/ | The island, which is built from a chart of letters, and its residents. |
| scene/ | The shaders. The GPU places every walker from their planned track and the time, which is why the clock can be scrubbed. |
| page/ | The controls, and the two workers that plan the day and weigh the gaps. |

The page uses Stet's look and icons, extra/gestures, and the zoom rules and buttons of extra/zoomable. It leaves the `Zoomable` frame, which enlarges its markup and takes drags for panning, where this map has to be redrawn sharp and a drag draws a route. It leaves widgets/shortcuts too, since its only keys are the map's, which extra/gestures reads.
