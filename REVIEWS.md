# Reviews

## 2027-01-09, at d1080d6
One bug changes a night's results, and two small ones are in the layout. Nothing panicked, and no proved rule broke.

### Bugs
**1. On a touch screen, reading a colony's card changes the night.**
- Input: the first reef at 390×800, left alone. Pause at 20:05 on August 19, tap the colony that has just begun to spawn (Staghorn coral 13) to read its account, and let the year run. The finger doesn't slide.
- Right: 3,929 eggs, 2,722 fertilized and 10 settled, as when a mouse points at the same colony in the same minute. README.md says that reading accounts "changes no colony's moment and no egg's fate", and a tap is a finger's only way to see a card. Neither README.md nor About says that a tap moves the water.
- Seen: 2,697 fertilized and 13 settled. Staghorn coral 57 spawned at 20:29 and not 20:15, and Staghorn coral 53 at 20:37 and not 20:25. Pressing Again and touching nothing then gave 2,722 and 10, so a viewer who only looked gets two different nights.

**2. Turning a phone leaves a colony's card and ring where they were.**
- Input: the first reef at 390×800. Pause, tap Staghorn coral 13, and turn to 800×360.
- Right: the card and its ring follow the colony, or are put away. README.md has the cards fit at both sizes.
- Seen: the ring is below the window, and the card starts 115 pixels off its left edge and 8 above its bottom, where it hides the gauges' counts. Turned the other way, the ring marks empty sky.

**3. A September night's heading runs into the chart's first time.**
- Input: light the lamp at the opening, and put it out in mid-September, so that the 16 lit colonies spawn on September 19. Open the logbook at 1280×800.
- Right: "September 19" and "20:00" can both be read, as they can for August 19.
- Seen: the 9 and the 2 are printed on top of each other. The overlap may differ with another font.

### For the owner to decide
- **Should Again work after new year?** README.md says that it doesn't, since a finished year's accounts never change. Left alone, the first reef's water clears 65 seconds in. Again is disabled 8 seconds later (under 3 with Faster), and stays so for the 36 until the next spawning. Reading the logbook doesn't stop the clock, so a viewer who looks at the chart and then wants to try the lamp has lost that night. So has the one who missed the spawning, whom the ticket is for.

### What was tried
- **The world, at the page's own steps.** Twelve reefs for eight years each, with a viewer who moves and holds the moon, aims the lamp, stirs and goes back at random. After each move I checked paid eggs, cues, fathers, places, in step or alone, and the accounts' sums, and that finished years stayed the same. Nights left alone after Again repeated exactly. The first reef kept all four species for 200 years, and one that was kept from spawning died in twelve and ran on.
- **The page, in Chromium with a software GPU and simulated touch.** Again 60 times running, with the GPU lost, on a second night, with the logbook open, and after new year. Ctrl+R, a drag that ends on a button or under a dialog, choosing and clearing an account, 120 random steps, and several window sizes. No old cloud came back on a later night.
- **Smaller things.** At 1024×540 the buttons wrap to a second line, and the gauges lie over the front corals. The first reef's years 3 to 25 take 120 to 141 seconds, where README.md said "under two minutes".
- **Five slips, planted together in a scratch copy, left every claim proved:** Again's saved evening gets a lit lamp and other luck; a year's row and accounts are taken after its eggs are cleared; a spawning colony releases nothing in summer; no cloud fertilizes any egg; and new colonies' numbers go up by two. None of these is in the program, but README.md's words suggested that the proofs ruled them out.

## 2027-01-09, at 453f145
This review looked where the one above didn't, and found three more bugs. The first moves the next spawning without showing it, and the others are small. Nothing panicked. The program hasn't changed, so the three above are still open.

### Bugs
**1. While paused between seasons, the moon moves unseen, and the next spawning moves with it.**
- Input: the first reef at 800×450, left alone. Pause at "Year 1, October". Drag across the sky to the top of the moon's track, at (350, 40), and let go. Then let it run.
- Right: the moon, or its ring, is drawn where it's dragged, or else the drag does nothing. README.md says to drag the moon "along its dotted track", and that a ring marks its place when it's down. Hiding it keeps it from flickering while the months race by, but a paused page doesn't flicker.
- Seen: there's no moon, ring, track or phase before, during or after the drag, so it seems to have done nothing. The arrow keys show nothing either. The moon appears in its new place only once Pause is off. Year 2 then spawns on August 16 with 2,771 fertilized and 6 settled, and not on August 19 with 2,819 and 5.

**2. On a small phone turned sideways, the spawning pushes buttons off the screen.**
- Input: the first reef on a touch screen of 568×320, left alone until 21:30 on August 19.
- Right: all six buttons can be reached, as they can at that size in October. README.md names only larger windows, but a finger has no other way to the logbook, and the page doesn't scroll.
- Seen: Logbook and About are wholly past the right edge, and 6 pixels of Faster are left. Pause is 57 pixels to the right of where it was at the opening. At 640×360, About loses 6 pixels. The widths may differ with another font.

**3. A chosen colony's card turns into its neighbor's.**
- Input: the first reef, left alone. Pause at "Year 1, October", and press `c` nine times, which chooses Brain coral 59. Let it run, and touch nothing.
- Right: the card stays with Brain coral 59 while it lives, since the key chose that colony.
- Seen: in September of year 2 it becomes the card of Brain coral 31, with that colony's account and family. Brain coral 59 is still alive, and Shift+C goes back to it.

### For the owner to decide
- **Should a lamp that shines on nobody change the night?** SPEC.md says that light "affects only colonies it reaches", and README.md allows that the lamp slows the clock and so changes the luck. That happens even if it's lit for no time at all. In year 2, pause, press Again, press `l` twice and let it run: 2,769 are fertilized and 6 settle, and not 2,819 and 5. A viewer who compares two tries will put such a difference down to the light.
- **Should a moon in the middle of the sky put the spawning off?** About says "Drag the moon into the evening sky, and the corals will wait for another night", without README.md's warning about crescents. Pause at the opening, drop the moon at the top of its track in the middle of the window, and let it run. At 19:30 it's high and bright, about a third lit, with a path on the water, under the words "No moon shines." All 60 spawn that night, with the same counts as if it hadn't been touched.
- **Should one tap anywhere in the sky move the moon?** README.md and About speak only of dragging it. At 390×800, a tap at the opening that lands 20 pixels below the bulb leaves the lamp out and changes the moon's phase for good. Year 2 then spawns on August 10 and September 10, with 2,016 fertilized and not 2,819. At 800×450, a double click on the logbook's Close button moves the moon too.
- **Should "Found a new reef" ask first?** README.md says that it doesn't. It's right beside "Back to the reef", 8 pixels away on a phone, and one press loses every year's accounts for good.

### What was tried
- **The release build, in Chromium with a software GPU,** simulated touch and frames stepped by hand. Nine more window sizes, from 320×568 to 2560×1080. Caps Lock, two fingers, a canceled touch, and a tap outside a dialog.
- **The logbook while the clock runs.** Arrow keys on the marks, typing in the list of colonies, choosing from it while it's open, sorting the years, and founding a reef from year 3. The focus and the order held, and no key reached the reef. Left open from year 2 to year 14, it kept every row, and the heap grew only from 3 MB to 6.
- **Eight more reefs for twelve years each,** with the lamp and the moon moved at random, which spread a year's first eggs over as many as nine dates, some after midnight. No finished year had an account that was "still waiting".
