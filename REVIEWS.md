# Reviews

## 2027-01-08, at 8d826fc

Two bugs, both in the controls. No trip or figure was found wrong.

### What was tried

The built page was used in a real Chromium, with a software GPU and emulated touch. Nothing ran on a real GPU or phone.

- 40 random parades (2 to 44 junctions, 1 to 18 bands, 7:00 to 8:00) against a separate model with its own search, given the same streets and errands. The four figures, the day's end, the homes better and worse off and the word about 8:20 all agreed. So did the gaps' figures, checked for four of the parades.
- The test that nobody is drawn inside a band, on 24 more routes with various step-offs. It passed.
- About 800 random steps in two tabs, with no panic and the same list, pin and Steps off in both. Also Back after another tab's changes, blocked storage, and a saved list that was cut short.
- Drawing by mouse and keys, letting go off the map, a right click, a wobbly tap, a pinch begun while drawing, and finding houses at 11 window sizes from 320 to 1366 wide.

### Bugs

**1. A route that goes around one block is rubbed out as the lap closes.**

- Input: with nothing saved, Tab to the map and press Enter, Down, Left, Left, Up, Right, Down, Enter. That's two streets, and then a lap of one block. Dragging the mouse that way does the same.
- Right answer: a parade of the six junctions that were drawn, stopping short of the one that it has already passed. A lap of two blocks does just that. README.md said that a route "only loses junctions when it's led back over the last three", and this one only ever goes forward, along streets that it hasn't used.
- What it did: saved and marched a parade of three junctions (118, 139, 138), without the lap. A route that's only the lap (Enter, Up, Left, Down, Right, Enter) makes no parade at all.

**2. On a narrow phone, the clock can't be scrubbed.**

- Input: open the page with a touch screen 320 or 360 pixels wide, and try to drag the clock to 8:00.
- Right answer: a slider that a finger can set, since README.md says "Pause, hurry or scrub the clock", and the other controls fit those widths.
- What it did: at 320 the Time of day slider is 0 pixels wide, so there's nothing to see or touch. At 360 it's 29 pixels wide, and each pixel moves the clock by about 10 minutes. It's 44 wide at 375, and 59 at 390.

### For the owner to decide

Each of these was seen, and may be as intended.

- **An early parade is flattered too, and nothing says so.** Nobody is out before 7:00. Draw Enter, Up, Up, Enter and set 4 bands: it costs 4 hours at 7:00, 6 at 7:05, and 10 to 12 at every time from 7:15 to 8:00. Only late parades get a warning.
- **The pin doesn't follow Steps off,** which is README.md's open question. Pin High Street, set 8:00 and choose Canalside: it looks the cheaper, with 275 hours against 343, though High Street at 8:00 costs 177. The pin's time is given in small print below the table. Swap then changes Steps off in every tab.
- **A double click on Remove removes two parades, and Undo brings back only the second.** With Parades 1, 2 and 3, choose 1 and double-click Remove. The list has just 2. Undo gives back 3, and 1 can't be had again.
- **On a phone, a swipe to scroll that starts on a slider also sets it.** One that began on Length changed a saved parade from 11 bands to 13, which has no Undo. One on Steps off changed 7:15 to 7:45.
- **If the saved list can't be read, the page opens with no parades and no word about it,** and the numbers start again at 1. The old text stays in the browser's storage. This took cutting it short by hand.
