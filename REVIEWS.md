# Reviews

## 2027-01-09, at d1080d6
One bug changes a night's results, and two small ones are in the layout. Nothing panicked, and no proved rule broke.

### Bugs
**1. On a touch screen, reading a colony's card changes the night.**
- Input: the first reef at 390×800, left alone. Pause at 20:05 on August 19, tap the colony that has just begun to spawn (Staghorn coral 13) to read its account, and let the year run. The finger doesn't slide.
- Right: 3,929 eggs, 2,722 fertilized and 10 settled, as when a mouse points at the same colony in the same minute. README.md says that reading accounts "changes no colony's moment and no egg's fate", and a tap is a finger's only way to see a card. Neither README.md nor About says that a tap moves the water.
- Seen: 2,697 fertilized and 13 settled. Staghorn coral 57 spawned at 20:29 and not 20:15, and Staghorn coral 53 at 20:37 and not 20:25. Pressing Again and touching nothing then gave 2,722 and 10, so a viewer who only looked gets two different nights.

**2. Turning a phone leaves a colony's card and ring where they were.**
- Input: the first reef at 390×800. Pause, tap Staghorn coral 13, and turn to 800×360.
- Right: the card and its ring follow the colony, or are put away. README.md has the cards fit at both sizes.
- Seen: the ring is below the window, and the card starts 115 pixels off its left edge and 8 above its bottom, where it hides the gauges' counts. Turned the other way, the ring marks empty sky.

**3. A September night's heading runs into the chart's first time.**
- Input: light the lamp at the opening, and put it out in mid-September, so that the 16 lit colonies spawn on September 19. Open the logbook at 1280×800.
- Right: "September 19" and "20:00" can both be read, as they can for August 19.
- Seen: the 9 and the 2 are printed on top of each other. The overlap may differ with another font.

### For the owner to decide
- **Should Again work after new year?** README.md says that it doesn't, since a finished year's accounts never change. Left alone, the first reef's water clears 65 seconds in. Again is disabled 8 seconds later (under 3 with Faster), and stays so for the 36 until the next spawning. Reading the logbook doesn't stop the clock, so a viewer who looks at the chart and then wants to try the lamp has lost that night. So has the one who missed the spawning, whom the ticket is for.

### What was tried
- **The world, at the page's own steps.** Twelve reefs for eight years each, with a viewer who moves and holds the moon, aims the lamp, stirs and goes back at random. After each move I checked paid eggs, cues, fathers, places, in step or alone, and the accounts' sums, and that finished years stayed the same. Nights left alone after Again repeated exactly. The first reef kept all four species for 200 years, and one that was kept from spawning died in twelve and ran on.
- **The page, in Chromium with a software GPU and simulated touch.** Again 60 times running, with the GPU lost, on a second night, with the logbook open, and after new year. Ctrl+R, a drag that ends on a button or under a dialog, choosing and clearing an account, 120 random steps, and several window sizes. No old cloud came back on a later night.
- **Smaller things.** At 1024×540 the buttons wrap to a second line, and the gauges lie over the front corals. The first reef's years 3 to 25 take 120 to 141 seconds, where README.md said "under two minutes".
- **Five slips, planted together in a scratch copy, left every claim proved:** Again's saved evening gets a lit lamp and other luck; a year's row and accounts are taken after its eggs are cleared; a spawning colony releases nothing in summer; no cloud fertilizes any egg; and new colonies' numbers go up by two. None of these is in the program, but README.md's words suggested that the proofs ruled them out.
