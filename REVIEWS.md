# Reviews

## 2027-01-08, at 8d826fc

Two bugs, both in the controls. No trip or figure was found wrong.

### What was tried

The built page was used in a real Chromium, with a software GPU and emulated touch. Nothing ran on a real GPU or phone.

- 40 random parades (2 to 44 junctions, 1 to 18 bands, 7:00 to 8:00) against a separate model with its own search, given the same streets and errands. The four figures, the day's end, the homes better and worse off and the word about 8:20 all agreed. So did the gaps' figures, checked for four of the parades.
- The test that nobody is drawn inside a band, on 24 more routes with various step-offs. It passed.
- About 800 random steps in two tabs, with no panic and the same list, pin and Steps off in both. Also Back after another tab's changes, blocked storage, and a saved list that was cut short.
- Drawing by mouse and keys, letting go off the map, a right click, a wobbly tap, a pinch begun while drawing, and finding houses at 11 window sizes from 320 to 1366 wide.

### Bugs

**1. A route that goes around one block is rubbed out as the lap closes.**

- Input: with nothing saved, Tab to the map and press Enter, Down, Left, Left, Up, Right, Down, Enter. That's two streets, and then a lap of one block. Dragging the mouse that way does the same.
- Right answer: a parade of the six junctions that were drawn, stopping short of the one that it has already passed. A lap of two blocks does just that. README.md said that a route "only loses junctions when it's led back over the last three", and this one only ever goes forward, along streets that it hasn't used.
- What it did: saved and marched a parade of three junctions (118, 139, 138), without the lap. A route that's only the lap (Enter, Up, Left, Down, Right, Enter) makes no parade at all.

**2. On a narrow phone, the clock can't be scrubbed.**

- Input: open the page with a touch screen 320 or 360 pixels wide, and try to drag the clock to 8:00.
- Right answer: a slider that a finger can set, since README.md says "Pause, hurry or scrub the clock", and the other controls fit those widths.
- What it did: at 320 the Time of day slider is 0 pixels wide, so there's nothing to see or touch. At 360 it's 29 pixels wide, and each pixel moves the clock by about 10 minutes. It's 44 wide at 375, and 59 at 390.

### For the owner to decide

Each of these was seen, and may be as intended.

- **An early parade is flattered too, and nothing says so.** Nobody is out before 7:00. Draw Enter, Up, Up, Enter and set 4 bands: it costs 4 hours at 7:00, 6 at 7:05, and 10 to 12 at every time from 7:15 to 8:00. Only late parades get a warning.
- **The pin doesn't follow Steps off,** which is README.md's open question. Pin High Street, set 8:00 and choose Canalside: it looks the cheaper, with 275 hours against 343, though High Street at 8:00 costs 177. The pin's time is given in small print below the table. Swap then changes Steps off in every tab.
- **A double click on Remove removes two parades, and Undo brings back only the second.** With Parades 1, 2 and 3, choose 1 and double-click Remove. The list has just 2. Undo gives back 3, and 1 can't be had again.
- **On a phone, a swipe to scroll that starts on a slider also sets it.** One that began on Length changed a saved parade from 11 bands to 13, which has no Undo. One on Steps off changed 7:15 to 7:45.
- **If the saved list can't be read, the page opens with no parades and no word about it,** and the numbers start again at 1. The old text stays in the browser's storage. This took cutting it short by hand.

## 2027-01-08, a second review, at f6a238c

Two more bugs, both in the name that a detour gets, which sets its color, its card and its count under "Trips so far". Neither affects a walker's way or the time lost. The code hasn't changed since the review above, so its bugs still stand.

### What was tried

This review looked where the first didn't. The built page was used in a real Chromium, with a software GPU and emulated touch. Nothing ran on a real GPU or phone, or with a real screen reader.

- Every detour's name against the way that it took, on the three ready-made parades, and on about 20 variants with one gap opened or closed.
- Parades and a pin that two older builds (3017dd7 and 64270af) had saved, opened in this one with the old tab still open. They kept their numbers and figures.
- Back with and without the browser's page cache, clearing the site's data under an open page, and pinning and swapping before the workers had loaded. None altered a saved parade or gave a wrong figure.
- 240 quick changes of length, after which the figures came in about a second, and all 17 gaps in 18 seconds.
- Tablets, short windows, turning a phone while zoomed in, where the keyboard's focus goes, the controls' spoken names, high contrast, and strokes that leave the streets.

### Bugs

**1. People who go around the start, behind the parade, are said to race ahead of it.**

- Input: with nothing saved, choose Grand circle, Tab to the map and press Space. Set the clock to 7:38 to see the walker.
- Right answer: "goes around behind the parade", in blue. The traced trip walks away from the front, down the parade's whole tail, around Start and back up the other side. README.md says that "going around the start counts as going behind even before the tail has left". The walker never crosses the route. They only turn at one of its corners (junction 178) at 7:38, which doesn't close until 7:52.
- What it did: the card says "starts home at 7:27, races ahead of the parade and loses 8 minutes", and the trip is green. So are 314 trips that go that way, each at least 12 minutes before the corner closes, and 132 of them are their home's worst. They're counted among the 4,459 that "Raced ahead", and make a green stream around Start. The 51 that take the same way around Start and miss that corner are blue.
- The proved rule allows this, since it asks only that the walker entered some junction of the route before its first closure.

**2. A detour that uses a gap is sometimes said to go around behind.** This is rare: 0 to 8 trips in each plan that was tried.

- Input: with nothing saved, open the gap behind band 6 of High Street. Tab to the map, and press Up twice, Right seven times, Up, and Space four times.
- Right answer: "makes for a gap", in lilac. The walker waits for the tail at junction 139 until 7:52, catches the parade up, and crosses junction 84 at 8:03 in the gap behind band 6. The wait is 99 of the 238 seconds lost, so the trip is a detour. README.md says that "a detour that crosses the route more than once is named for a gap if it uses one".
- What it did: the card says "starts home at 7:50, goes around behind the parade and loses 4 minutes". Canalside, as it comes, has two such trips (walkers 6483 and 29512).

### For the owner to decide

Each of these was seen, and may be as intended.

- **Some detours gain nothing.** On High Street, 52 of the 5,569 arrive at the very moment that they would by keeping to the usual way and waiting. Grand circle has 25, and Canalside 27. They aren't counted as waiting. SPEC.md doesn't say who wins a tie.
- **A slip over the canal adds streets that going back doesn't rub out.** Drag east from junction 120 to 121, two streets south of High Street's bridge, go on just past the middle of the water, and come back. The route has run up to the bridge and down the far bank, and is saved with seven junctions in place of two. On a phone that slip would be about 10 pixels.
- **A screen reader is given no advice on gaps.** High Street's gold gap shows "−63", but its name is just "Gap behind band 8", with no figure and no word that it's the best. In high contrast, the lineup's bands vanish, and the best gap is only bold.
- **On a phone, the word Start can hide the finish.** At 390 pixels, type Left nine times on the map, and then Enter, Right, Enter. Start covers the checkered mark, and Finish covers half of Start. README.md says only that the words can hide houses.
- **Pressing "Watch again" by keyboard drops the focus,** so Space doesn't then pause. Tab gets back to Pause.
