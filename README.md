# The Night the Reef Spawns

A coral reef in the browser, drawn by WebGPU and written in Stet. Each colony picks its season by the water's warmth, its night by the darkness after sunset, and its minute by the scent of a neighbor. Pink clouds rise and mingle, eggs that meet another colony's cloud turn gold, and a few of those settle as next year's colonies, with their parents' sense of timing. A year takes about two minutes, and the first spawning begins some twelve seconds in.

- **Drag the moon** along its dotted track. While it's below the horizon, a ring marks its place. In the evening, put it low in the sky on the left, far from the sun, and the corals wait for another night. Near the sun it's a crescent, too thin for them to notice.
- **Tap the harbor lamp** to light it, or drag from it to aim. Colonies in its beam miss the dark, or mistake it for a full moon, and then spawn alone.
- **Drag through the water** to mix the clouds, or to sweep them off the reef.
- **Press Again,** or `r`, to go back to 17:15 on the latest spawning night of this year. Watch it once more, or pause first, set the moon and the lamp, and see what they'd have done.
- **Point at a colony,** or tap it, to see what it's waiting for and whose child it is, or step through them with `c`. Dashed lines run to its parents, and solid ones to its children. `?` lists the keys.
- **Open the logbook** to see whose timing paid. It has each year's count, and a chart of when each colony spawned. Choose a mark for that colony's account, or Tab to the marks and use the arrow keys. The list beside the chart also has the colonies that didn't spawn.

To run it:

    stet run     # serves it at http://127.0.0.1:8080
    stet prove   # proves the claims
    stet test    # takes some minutes, since it draws on a GPU in software

## The rules
A year has twelve months of thirty days, and the moon rises 48 minutes later each night. The corals watch the sky from 18:30 to 21:30. A colony that has ripened first needs one watch with no darkness at all, and then one with enough. After that it spawns when it smells its own species, or when its patience runs out. If the water cools first, it absorbs its eggs.

- **Looking changes nothing.** A viewer who only uses cards, the logbook, Pause and Faster, or turns the phone, gets the same reef as one who touches nothing.
- **A press that slips by up to 14 pixels is a tap.** It moves no water, and on empty sky it doesn't move the moon. A press on the moon or its ring holds it, unless they're hidden, and a drag anywhere in the sky takes the moon along. Turning the phone ends a press.
- **A colony is in the beam if its foot is,** and is then drawn wholly lit. So one at the beam's edge can lose its dark though its middle is outside.
- **The lamp may affect an unlit colony by way of others.** That colony may lose the scent or the sperm of a lit neighbor, and the fish have fewer other eggs to eat. The lamp also slows the clock, so the fish are elsewhere when the spawning comes, and luck picks other eggs to be eaten, fertilized or settled.
- **A pink cloud outlasts its sperm.** The sperm lasts 18 seconds, and the dye that shows it for up to 45, so a late egg can drift through pink and not turn gold.
- **The moon or its ring, its track and its phase always show while the page is paused or the viewer is moving the moon.** They may be hidden while the months race by.
- **While a crescent is up and the corals are waiting, the story says that it's too thin for them to notice.** News of spawn in the water comes first, and so does a lamp that hides the night from all that wait. It isn't said while the days race by.
- **A reef isn't kept.** A reload loses it and its logbook, and so does "Found a new reef", which doesn't ask first.
- **The smallest windows that work are 568×320 and 320×568.** In those and in larger ones, the six buttons stay in view and in the same places all year. In a short window of up to 660 pixels' width, the gauges leave out their counts.
- **A viewer can kill the reef.** One who hides every dark night does so in twelve years. The page then says so, and offers a new one.

### Accounts and families
- **A colony's name** is its species and a number, which counts from 1 across all species. Each new colony takes the next number that no colony has had on that reef, in any try, so a number names one colony for good.
- **Each colony has an account for each year,** from the one in which it settles. It has the date and minute of its first egg, or why it had none. It counts its eggs, those of them that were fertilized (even if eaten later), the eggs that it fathered, and its new colonies as mother and as father.
- **The dark that it lost to the lamp** is the moonless minutes of the watch that it spent in the beam, while ripe and not yet ready. Skipped days count. A crescent that's too thin for a coral to notice counts as no moon.
- **It spawned in step** if another colony of its species released a first egg within 30 minutes of its own, and stands within a fifth of the reef's width to its left or right, which is 320 of the world's 1600. Both limits are inclusive. Otherwise it spawned **alone**, as the first to go does until a neighbor follows.
- **The chart** has a panel for each night with a first egg, and hours after midnight belong to the evening before. All of a year's panels have the same times. A mark shows a new colony whether it was the mother or the father, but the lines below count each new colony once, by its mother. The logbook opens at this year, and the chosen year stays chosen at new year.
- **A year's accounts add up to its logbook row, and never change once the year is over.** So an account doesn't say whether its colony has died since. Keeping and reading them changes no colony's moment and no egg's fate.
- **A colony that a key or a finger has chosen keeps its card, ring and lines** until the viewer chooses another, or puts it away with Escape or a tap on open water or empty sky. A mouse that moves onto a colony takes over, and shows just what it points at. Drags, the lamp, and a mouse that moves anywhere else leave the card alone, though it's faint during a drag, so as not to hide the moon. It also goes when the colony dies, when Again undoes it, and when a new reef is founded.
- **A colony's count of children** includes those that have died. Its lines go only to living parents and children. One that's fading in its last autumn is alive until new year.

### Trying a night again
- **Again goes back to 17:15 on the latest evening on which a colony released its first egg.** Hours after midnight belong to the evening before. It keeps going back to that evening until a colony releases its first egg on a later one, even if none spawns in the new try.
- **It never goes back into a finished year,** since that year's accounts never change. So it's disabled from each new year, and on a new reef, until a colony spawns.
- **The reef is as it was when that minute began,** with its moon, lamp, water, fish and luck. So a night that's left alone both times has the same first eggs and the same counts, and leads to the same later years but for the colonies' numbers. Pause and Faster stay as they're set, and a drag that's under way ends.
- **The try that's given up never happened.** Nothing of it stays in the picture or the logbook, and the other rules are about the try that stands. Only the numbers of its new colonies stay used, so the next try's go on from them.
- **For a viewer who never presses it, it changes no colony's moment and no egg's fate.**

### Proved
- **A colony releases only eggs that it has paid for.** It begins its life, and each year, with no food and no eggs. From the age of two it earns food at noon, at most 36 a day, and it's never in debt. The reef counts just the eggs that each colony has released.
- **It releases them only after its own cues,** which start afresh each year. In this order, it needs enough warmth, one watch with no darkness, and enough dark minutes in one watch. It's then ready, and starts to spawn when its patience runs out or it smells its own species. It goes on as soon as it has had each cue.
- **Deeper water is cooler,** and each colony feels the water at its own depth.
- **Scent hurries a colony just if it's ready, and its middle is inside a ring from its own species.** It changes no other.
- **Each egg is fertilized at most once, by another colony of its species** that has spawned this year, and only while it's in that colony's cloud. It keeps that father.
- **Once the reef is founded, a new colony comes only from a fertilized egg,** which settles once, in an empty place. It has its mother's species and the next number, and it names the egg's own parents for life. Its needs for warmth and darkness, and its patience, are each near one parent's.
- **A number is never given out twice on a reef, in any try.** The next number never goes down, and Again leaves it just where it was.
- **No two colonies ever share a place,** and none moves. A colony can die only at new year, when the rest grow a year older.
- **The lamp's light affects only the colonies that it reaches.** They count no darkness, and the rest go by the moon alone. A lamp that's out reaches nothing, and no aim reaches the far end of the reef or anything above the bulb. Its effects by way of other colonies are in the rules above.
- **Each noon, each minute of the night and each new year comes once,** even on days that the clock skips, unless the viewer goes back. The colonies and their accounts get that moment's date, moon and lamp, and scent spreads once a minute. Nothing else on the page can give a colony food, warmth, darkness or scent.
- **The moon keeps step with the calendar,** unless the viewer moves it or goes back.
- **Each egg and each new colony is credited once to its real mother and, if fertilized, once to its real father.** A year's accounts add up to the Eggs, Fertilized and Settled of its logbook row, for mothers and for fathers.
- **An account dates the first egg, counts the dark lost to the lamp, and tells in step from alone** by the rules above. Only the passing of time writes these down.
- **A finished year's accounts never change,** even by Again. That they're the ones that the year really ended with is only tested.
- **A tap moves no water, and one that's not on the lamp or the moon changes nothing in the world.** Only a drag and the keys move the water, and only a press, a drag and the keys place the moon. Telling a tap from a drag, and finding what it's on, are only tested.
- **Again puts back a saved evening whole,** with its luck and all but the next number, or changes nothing if there's none. That evening is a 17:15 of this year that has already come. Saving it changes nothing else, moving the moon, the lamp or the water doesn't alter it, and the clock never goes back by itself. That there is one after a spawning, that it's the right one, and that it's still just as it was at 17:15, are only tested.
- **The chart's times take in every mark, and two marks on one line are kept some minutes apart.** That the panels are drawn with those times, and that those minutes are as wide as a mark, are only tested.

### Where the proofs stop
A claim says nothing about a call that panics, or about what's drawn. That the founders stand in different places is checked each time that a reef is founded. The rules above also rely on these, which are only tested:

- **That the spawning comes to anything.** The proofs would still hold if a spawning colony let no egg go, no cloud fertilized one, or no larva settled.
- **Where the beam, a ring or a cloud is.** The proofs take each one's size and place as given, and don't say that a ring or a cloud starts at the colony that spawned.
- **That the simulation never mixes up copies of the reef.** The proofs don't stop it from putting back an earlier one, or from taking the accounts from the wrong one.
- **The rest of an account:** the reason that it gives for having no egg, and that the accounts add up to the row's Colonies and Spawned.
- **That keeping accounts changes no colony's moment and no egg's fate.** The compiler checks that the code that keeps them can't change the reef or its luck. The rest is tested against the first reef's rows from before there were accounts.

### Only tested
- The temperature of each day, the hours of the watch, the moon's rising and the shape of the beam. That the deeper of two like colonies ripens days later.
- That the beam is drawn where the lamp reaches, at aims across its whole range, and that moonlight is drawn when the corals feel it.
- How wide a ring and a cloud grow, and the odds of an egg in a cloud. That the current carries rings, clouds and eggs, so that stirring changes who smells whom.
- That each threshold is as likely to come from the father as from the mother, that a larva settles where it has swum to, which eggs a fish can eat, that an egg fills only one fish, and which colonies die.
- That the water has each living egg once, gold just if it's fertilized, and that none is released on a day that the clock skips. These are tried with generated moves of the moon, the lamp and the current.
- That the clock's pace changes no colony's moment. Scent and the swell go by the reef's minutes, and the clock keeps one pace while there's spawn in the water. So in unstirred water, a species that's wholly out of the beam spawns at the same minutes as it would with no lamp.
- That timing pays. Colonies that spawn together have over two thirds of their eggs fertilized, and those that the lamp has scattered have under a third.
- That three reefs, left alone, each have at least six colonies of every species after twenty years. That isn't so of every reef: one of the first forty has lost a species by then.
- That the keys reach every colony's card and can sweep the reef, and that a finger's tap may slip a little, in windows of three sizes.
- That a viewer who taps, reads cards and the logbook, pauses, hurries and turns the phone at random for two years gets the first reef's usual counts. That a press on the moon or its ring holds it.
- That a chosen colony keeps its card and its ring through the years and through anything else that the viewer does, and loses them in each of the ways above.
- That a paused page draws the moon and gives its phase in four months between spawnings. That the story calls a crescent too thin wherever it's put, and that a moon on the left puts the spawning off.
- That after Again, the first reef's first twelve years are the same but for the numbers, and that no number is left out.
- That Again goes to the latest evening with a first egg, as that minute began, and is enabled just when this year has one. These are tried against notes taken at every step, for a viewer who meddles on four reefs for three years.
- That a night that's left alone comes out the same both times, and that the first reef's counts are what they were before there was an Again. That going back clears the picture, keeps Pause and Faster, ends a drag, and happens once while `r` is held.
- The chart's panels, rows and totals, a colony's count of children, and who its lines run to. That no mark hides another, that the keys reach every mark, and that a pointer and a finger can choose one.
- That the six buttons keep their places all year in nineteen windows, from the smallest up to 1280×720. That the logbook's table and the cards fit in the smallest, and at 390×800 and 800×360, where the logbook can be closed without scrolling, and that in short windows of four sizes the heading keeps off the moon and the gauges off the corals.
- That the story doesn't flicker between eggs and larvae, in the first four years of three reefs.
- What the page draws and says. The tests look in the picture for the sun, the moon, the pier, each kind of coral and its blush, the fish, the plankton, the beam's edges and the colonies that it lights, the scent, the clouds, the embryos, a new colony, the unlit lamp and the family lines.

The pink clouds are dye that follows the same current as the eggs. They show about where the sperm is, but fertilization goes by a coarser model on the CPU. The page hasn't been run on a real GPU.

## Known blemishes
A September night's heading can run into the chart's first time. On a touch screen of 320×568, the Scent gauge's "46 spawned" loses its last letter. In a short window, a card at rest can cover the moon or the lamp.

## The code
It's all in site/src, and sea/world.stet is the place to start.

| Folder | What it has |
|-|-|
| rules | Colonies, eggs, the moon, the lamp and the ledger of accounts, in whole numbers, with most of the claims |
| sea | The simulation: the current, what drifts in it, the fish, and the pace of the clock |
| draw | The shaders. There are no images, since each shape is cut out of a quad |
| page | The viewer's input, and the words, gauges, dialogs and chart |

The page uses Stet's look, icons, dialog, tooltips, shortcuts, floating panel and data table. It leaves extra/zoomable and extra/gestures, since the whole reef is always in view and a drag moves the moon or the water. It leaves toasts too, since the line of story at the top already gives the news. Stet has no part for charts. The marks are the browser's radio buttons, which have their own arrow keys, so widgets/list_keys isn't needed. The year is chosen from a plain select and not from tabs, since a reef may have hundreds.
