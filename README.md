# The Night the Reef Spawns

A coral reef in the browser, drawn by WebGPU and written in Stet. Each colony picks its season by the water's warmth, its night by the darkness after sunset, and its minute by the scent of a neighbor. Pink clouds rise and mingle, eggs that meet another colony's cloud turn gold, and a few of those settle as next year's colonies, with their parents' sense of timing. A year takes under two minutes, and the first spawning begins some twelve seconds in.

- **Drag the moon** along its dotted track. While it's below the horizon, a ring marks its place. Hold it in the evening sky, away from the sun so that it's more than a crescent, and the corals wait for another night.
- **Tap the harbor lamp** to light it, or drag from it to aim. Colonies in its beam miss the dark, or mistake it for a full moon, and then spawn alone.
- **Drag through the water** to mix the clouds, or to sweep them off the reef.
- **Press Again,** or `r`, to go back to 17:15 on the latest spawning night of this year. Watch it once more, or pause first, set the moon and the lamp, and see what they'd have done.
- **Point at a colony** to see what it's waiting for and whose child it is, or step through them with `c`. Dashed lines run to its parents, and solid ones to its children. `?` lists the keys.
- **Open the logbook** to see whose timing paid. It has each year's count, and a chart of when each colony spawned. Choose a mark for that colony's account, or Tab to the marks and use the arrow keys. The list beside the chart also has the colonies that didn't spawn.

To run it:

    stet run     # serves it at http://127.0.0.1:8080
    stet prove   # proves the claims
    stet test    # takes some minutes, since it draws on a GPU in software

## The rules
A year has twelve months of thirty days, and the moon rises 48 minutes later each night. The corals watch the sky from 18:30 to 21:30. A colony that has ripened first needs one watch with no darkness at all, and then one with enough. After that it spawns when it smells its own species, or when its patience runs out. If the water cools first, it absorbs its eggs.

- **A colony is in the beam if its foot is,** and is then drawn wholly lit. So one at the beam's edge can lose its dark though its middle is outside.
- **The lamp may affect an unlit colony by way of others.** That colony may lose the scent or the sperm of a lit neighbor, and the fish have fewer other eggs to eat. The lamp also slows the clock, so the fish are elsewhere when the spawning comes, and luck picks other eggs to be eaten, fertilized or settled.
- **A pink cloud outlasts its sperm.** The sperm lasts 18 seconds, and the dye that shows it for up to 45, so a late egg can drift through pink and not turn gold.
- **A reef isn't kept.** A reload loses it and its logbook, and so does "Found a new reef", which doesn't ask first.
- **A viewer can kill the reef.** One who hides every dark night does so in twelve years. The page then says so, and offers a new one.

### Accounts and families
- **A colony's name** is its species and a number, which counts from 1 across all species and is never used again on that reef, unless Again undoes the night on which it settled.
- **Each colony has an account for each year,** from the one in which it settles. It has the date and minute of its first egg, or why it had none. It counts its eggs, those of them that were fertilized (even if eaten later), the eggs that it fathered, and its new colonies as mother and as father.
- **The dark that it lost to the lamp** is the moonless minutes of the watch that it spent in the beam, while ripe and not yet ready. Skipped days count. A crescent that's too thin for a coral to notice counts as no moon.
- **It spawned in step** if another colony of its species released a first egg within 30 minutes of its own, and stands within a fifth of the reef's width to its left or right, which is 320 of the world's 1600. Both limits are inclusive. Otherwise it spawned **alone**, as the first to go does until a neighbor follows.
- **The chart** has a panel for each night with a first egg, and hours after midnight belong to the evening before. All of a year's panels have the same times. A mark shows a new colony whether it was the mother or the father, but the lines below count each new colony once, by its mother. The logbook opens at this year, and the chosen year stays chosen at new year.
- **A year's accounts add up to its logbook row, and never change once the year is over.** So an account doesn't say whether its colony has died since. Keeping and reading them changes no colony's moment and no egg's fate.
- **A colony's count of children** includes those that have died. Its lines go only to living parents and children. One that's fading in its last autumn is alive until new year.

### Trying a night again
- **Again goes back to 17:15 on the latest evening on which a colony released its first egg.** Hours after midnight belong to the evening before. It keeps going back to that evening until a colony releases its first egg on a later one, even if none spawns in the new try.
- **It never goes back into a finished year,** since that year's accounts never change. So it's disabled from each new year, and on a new reef, until a colony spawns.
- **The reef is as it was when that minute began,** with its moon, lamp, water, fish and luck. So a night that's left alone both times has the same first eggs and the same counts. Pause and Faster stay as they're set, and a drag that's under way ends.
- **The try that's given up never happened.** Nothing of it stays in the picture or the logbook, and the other rules are about the try that stands. So the numbers of its new colonies go to those of the next try.
- **For a viewer who never presses it, it changes no colony's moment and no egg's fate.**

### Proved
- **A colony releases only eggs that it has paid for.** It begins its life, and each year, with no food and no eggs. It earns at noon, at most 36 a day, and nothing before it's two. What it has earned always equals its savings plus the cost of the eggs that it holds or has released, and its savings are never negative. The reef's record has just as many eggs from each colony as that colony has released.
- **It releases them only after its own cues,** and begins each year with no warmth and no memory of any evening. In this order, it must feel as much warmth as its genes ask for, end a watch with no darkness counted, and count enough dark minutes in one watch. It then spawns when its patience runs out, or when it smells its own species. It goes on as soon as it has had each cue.
- **Warmth goes by depth.** Each colony feels the water at its own place, and deeper water is cooler.
- **A colony smells just the rings of scent that its middle is inside.** Scent hurries one that's ready and of the same species, and changes no other.
- **Each egg is fertilized at most once, by another colony of its species** that has spawned this year, and only while it's in that colony's cloud. An egg that's adrift and has no father accepts any such colony that's offered, and keeps that father for the rest of the year.
- **Once the reef is founded, a new colony comes only from a fertilized egg,** which settles once. The colony stands in the empty place that the larva was offered, as its mother's species, and no other colony or egg changes. Each of its thresholds is near that of one of the egg's two parents.
- **No two colonies ever share a place,** and none moves. At the year's end, all but those that are named as dying live on, a year older.
- **The lamp affects only the colonies that it reaches.** In each minute, a colony that it doesn't reach changes just as it would under the moon alone, and one that it reaches counts no darkness. A lamp that's out reaches nothing, and no aim reaches the far end of the reef or anything above the bulb.
- **The world keeps time for the reef.** Until the viewer goes back, it gives the reef each noon, each minute of the night and each new year once, with the world's own date, moon and lamp, even on days that it skips. Scent spreads and is smelled once in each of those minutes. Nothing else on the page can give a colony food, warmth, darkness or scent. The moon keeps step with the calendar unless the viewer moves it, or goes back.
- **Each egg and each new colony is credited once to its real mother and, if fertilized, once to its real father.** A year's accounts add up to the Eggs, Fertilized and Settled of its logbook row, on both sides. A new colony takes the next number, names its egg's own parents, and keeps them for life.
- **A finished year's accounts never change.** They're the accounts as they stood when the year was closed, and Again leaves them alone.
- **Again puts back the whole of a remembered world,** with its luck, or changes nothing if there's none. That world is at 17:15 on a day of this year, and never in the future. Taking the copy changes nothing else, and moving the moon, the lamp or the water doesn't alter it. The world never goes back by itself. That the evening is the right one is only tested.
- **The ledger hears of each minute of the night once,** after that minute's spawning, with the world's own date, moon and lamp, even on days that are skipped. It dates a colony's first egg by the minute in which it first sees one. It counts lost dark, and tells in step from alone, by the rules above. Only the passing of time writes in it, though Again puts it back with the rest of the world.
- **The chart's times take in every mark of every night.** That each panel is drawn with those times is only tested.
- **Two marks in one lane of the chart are at least a given number of minutes apart.** That this number is a mark's width on the screen is only tested.

### Where the proofs stop
- The ledger can only read the reef, and has no dice, which the compiler checks. That nothing else in the simulation goes by what the ledger holds is only tested, against the first reef's rows from before there were accounts.
- That the ledger is shown the world's own reef, and that its accounts add up to the row's Colonies and Spawned, are only tested. So is which reason an account gives for having no egg.
- They say who is inside the beam, a ring or a cloud by the simulation's own measure. The size of each, where it has drifted to, and that the picture shows it there, are only tested.
- The lamp's claim is about light. Its other effects are in the rules above.
- They don't stop a step of the world from putting back an earlier copy of its reef. Nor do they say that a ring or a cloud starts at the colony that spawned. Both are only tested.
- That the founders stand in different places is checked at run time, each time that a reef is founded.
- A claim says nothing about a call that panics. Those about scent and clouds are for the CPU's arithmetic, and none is about a shader.

### Only tested
- The temperature of each day, the hours of the watch, the moon's rising and the shape of the beam. That the deeper of two like colonies ripens days later.
- That the beam is drawn where the lamp reaches, at aims across its whole range, and that moonlight is drawn when the corals feel it.
- How wide a ring and a cloud grow, and the odds of an egg in a cloud. That the current carries rings, clouds and eggs, so that stirring changes who smells whom.
- That each threshold is as likely to come from the father as from the mother, that a larva settles where it has swum to, which eggs a fish can eat, that an egg fills only one fish, and which colonies die.
- That the water has each living egg once, gold just if it's fertilized, and that none is released on a day that the clock skips. These are tried with generated moves of the moon, the lamp and the current.
- That the clock's pace changes no colony's moment. Scent and the swell go by the reef's minutes, and the clock keeps one pace while there's spawn in the water. So in unstirred water, a species that's wholly out of the beam spawns at the same minutes as it would with no lamp.
- That timing pays. Colonies that spawn together have over two thirds of their eggs fertilized, and those that the lamp has scattered have under a third.
- That three reefs, left alone, each have at least six colonies of every species after twenty years. That isn't so of every reef: one of the first forty has lost a species by then.
- That the keys reach every colony's card and can sweep the reef, and that a finger's tap may slip a little, in windows of three sizes.
- That Again goes to the latest evening with a first egg, as that minute began, and is enabled just when this year has one. These are tried against notes taken at every step, for a viewer who meddles on four reefs for three years.
- That a night that's left alone comes out the same both times, and that the first reef's counts are what they were before there was an Again. That going back clears the picture, keeps Pause and Faster, ends a drag, and happens once while `r` is held.
- The chart's panels, rows and totals, a colony's count of children, and who its lines run to. That no mark hides another, that the keys reach every mark, and that a pointer and a finger can choose one.
- That the six buttons, the logbook and the cards fit at 390×800 and 800×360, where the logbook can be closed without scrolling, and that in short windows of four sizes the heading keeps off the moon and the gauges off the corals.
- That the story doesn't flicker between eggs and larvae, in the first four years of three reefs.
- What the page draws and says. The tests look in the picture for the sun, the moon, the pier, each kind of coral and its blush, the fish, the plankton, the beam's edges and the colonies that it lights, the scent, the clouds, the embryos, a new colony, the unlit lamp and the family lines.

The pink clouds are dye that follows the same current as the eggs. They show about where the sperm is, but fertilization goes by a coarser model on the CPU. The page hasn't been run on a real GPU.

## The code
It's all in site/src, and sea/world.stet is the place to start.

| Folder | What it has |
|-|-|
| rules | Colonies, eggs, the moon, the lamp and the ledger of accounts, in whole numbers, with most of the claims |
| sea | The simulation: the current, what drifts in it, the fish, and the pace of the clock |
| draw | The shaders. There are no images, since each shape is cut out of a quad |
| page | The viewer's input, and the words, gauges, dialogs and chart |

The page uses Stet's look, icons, dialog, tooltips, shortcuts, floating panel and data table. It leaves extra/zoomable and extra/gestures, since the whole reef is always in view and a drag moves the moon or the water. It leaves toasts too, since the line of story at the top already gives the news. Stet has no part for charts. The marks are the browser's radio buttons, which have their own arrow keys, so widgets/list_keys isn't needed. The year is chosen from a plain select and not from tabs, since a reef may have hundreds.
