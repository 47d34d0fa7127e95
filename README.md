# The Night the Reef Spawns

A coral reef in the browser, drawn by WebGPU and written in Stet. Each colony picks its season by the water's warmth, its night by the darkness after sunset, and its minute by the scent of a neighbor. Pink clouds rise and mingle, eggs that meet another colony's cloud turn gold, and a few of those settle as next year's colonies, with their parents' sense of timing. A year takes about a minute and a half, and the first spawning begins some twelve seconds in.

- **Drag the moon** along its dotted track. While it's below the horizon, a ring marks its place. Hold it in the evening sky, away from the sun so that it's more than a crescent, and the corals wait for another night.
- **Tap the harbor lamp** to light it, or drag from it to aim. Colonies in its beam miss the dark, or mistake it for a full moon, and then spawn alone.
- **Drag through the water** to mix the clouds, or to sweep them off the reef.
- **Point at a colony** to see what it's waiting for. The logbook has each year's count, and `?` lists the keys.

To run it:

    stet run     # serves it at http://127.0.0.1:8080
    stet prove   # proves the claims
    stet test    # takes some minutes, since it draws on a GPU in software

## The rules
A year has twelve months of thirty days, and the moon rises 48 minutes later each night. The corals watch the sky from 18:30 to 21:30. A colony that has ripened first needs one watch with no darkness at all, and then one with enough. After that it spawns when it smells its own species, or when its patience runs out. If the water cools first, it absorbs its eggs.

### Proved
- **A colony releases only eggs that it has paid for.** What it has earned always equals its savings plus the cost of the eggs that it holds or has released, and its savings are never negative. The reef's record has just as many eggs from each colony as that colony has released.
- **It releases them only after its own cues.** It must have felt as much warmth as its genes ask for, have ended a watch with no darkness counted, and have counted enough dark minutes in one watch. Scent can hurry a colony that's ready and of the same species, and changes no other.
- **Each egg is fertilized at most once, by another colony of its species.** An egg that's adrift and has no father accepts any such colony that's offered, and keeps that father for the rest of the year.
- **Once the reef is founded, a new colony comes only from a fertilized egg,** which settles once, in an empty place, as its mother's species.
- **The lamp affects only the colonies that it reaches.** In each minute, a colony that it doesn't reach changes just as it would under the moon alone, and one that it reaches counts no darkness. A lamp that's out reaches nothing, and no aim reaches the far end of the reef. A colony outside the beam can still lose a mate or a scent, if a lit neighbor doesn't spawn.

### Only tested
The proofs are about site/src/rules, and take the date, the moon and what drifted where as they're given. These are only tested:
- The calendar, the temperature, the moon's rising, the shape of the beam, and what a colony inherits.
- That the world feeds the rules the right facts. For example, colonies under the lamp don't spawn while all the others do, and none spawns on a day that the clock skips.
- That timing pays. Colonies that spawn together have over two thirds of their eggs fertilized, and those that the lamp has scattered have under a third.
- That three reefs, left alone, keep all four species for twenty years. Nothing stops a viewer from killing one.
- What the page draws and says. The tests look in the picture for the sun, the moon, the pier, each kind of coral and its blush, the fish, the plankton, the beam, the scent, the clouds, the embryos and a new colony.

The pink clouds are dye that follows the same current as the eggs. They show about where the sperm is, but fertilization goes by a coarser model on the CPU. The page hasn't been run on a real GPU.

## The code
It's all in site/src, and sea/world.stet is the place to start.

| Folder | What it has |
|-|-|
| rules | Colonies, eggs, the moon and the lamp, in whole numbers, with the claims |
| sea | The simulation: the current, what drifts in it, the fish, and the pace of the clock |
| draw | The shaders. There are no images, since each shape is cut out of a quad |
| page | The viewer's input, and the words, gauges and dialogs |

The page uses Stet's look, icons, dialog, tooltips, shortcuts, floating panel and data table. It leaves extra/zoomable and extra/gestures, since the whole reef is always in view and a drag moves the moon or the water. It leaves toasts too, since the line of story at the top already gives the news.
