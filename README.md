# The Night the Reef Spawns

This is a coral reef to watch and meddle with, which shows why timing matters to an animal that can't move. Each colony picks its season by the water's warmth, its night by the darkness after sunset, and its minute by a neighbor's scent. Eggs that meet another colony's pink cloud turn gold, and a few settle as new colonies. It's written in Stet, and needs a browser with WebGPU.

    stet run     # serves it at http://127.0.0.1:8080
    stet prove   # proves the claims, in about a minute
    stet test    # takes some twenty minutes, since it draws on a GPU in software

## A first visit
1. Open the page and watch. It's 17:15 on August 19, and the spawning begins some twelve seconds in. A whole year takes about two minutes.
2. After about a minute, Settled reaches 10. Press `p` then, to pause before the year ends. The counts are 3,929 eggs, 2,722 fertilized and 10 settled.
3. Press `r` to try the night again. It's 17:15 once more, and the counts are 0.
4. Press `l` to light the harbor lamp, and `p` to go on. Its beam hides the night from 16 colonies.
5. When year 2 begins, press `b` for the logbook. Year 1 had 60 colonies, of which 44 spawned, with 2,862 eggs, 1,766 fertilized and 7 settled.

You can also drag the moon along its dotted track, where a ring marks its place while it's down. An evening moon that's low on the left puts the spawning off. Tap the lamp to switch it, or drag from it to aim. Drag through the water to mix the clouds or sweep them away. Point at a colony or tap it for a card that tells what it's waiting for and whose child it is, or step through them all with `c`. In the logbook, choose a mark on the chart, by the pointer or by Tab and the arrow keys, to read that colony's account. The list beside it also has those that didn't spawn. `?` lists all the keys.

## The rules
A proved rule holds for every input, though a proof says nothing about a call that panics, or about what's drawn. The other rules rest on tests, which try the first reef and a few others, though none times the dye or reloads the page. Tests read back the page's words and pixels in Chromium, but it has never run on a real GPU or a real touch screen.

### Spawning
A year has twelve months of thirty days, and the moon rises 48 minutes later each night. The corals watch the sky from 18:30 to 21:30. Hours after midnight belong to the evening before.

These rules are proved:
- **A colony releases only eggs that it has paid for,** and the reef counts just those. It begins its life, and each year, with no food and no eggs. From the age of two it earns food at noon, at most 36 a day, and it's never in debt.
- **It releases them only after its own cues,** which start afresh each year. It needs enough warmth, then one watch with no darkness, and then one with enough, and it goes on as soon as it has had each. It's then ready, and spawns when its patience runs out or it smells its own species. If the water cools while it's ripe and not yet ready, it absorbs its eggs.
- **Each colony feels the water at its own depth,** and deeper water is cooler.
- **Scent hurries a colony just if it's ready, and its middle is inside a ring from its own species.**
- **The lamp's light affects only the colonies whose feet it reaches.** They count no darkness, and the rest go by the moon alone. A lamp that's out reaches nothing, and no aim reaches the far end of the reef or anything above the bulb.
- **Each egg is fertilized at most once, by another colony of its species** that has spawned this year, and only while it's in that colony's cloud.
- **Once the reef is founded, a new colony comes only from a fertilized egg,** which settles once. The colony has its mother's species, and names the egg's own parents for life. Its needs for warmth and darkness, and its patience, are each near one parent's.
- **No two colonies share a place,** and none moves. For the founders, that's checked each time a reef is founded. A colony can die only at new year, when the rest grow a year older.
- **Each noon, each minute of the night and each new year comes once,** even on days that the clock skips, unless the viewer goes back. The colonies and their accounts get that moment's date, moon and lamp, and scent spreads once a minute. Nothing else can give a colony food, warmth, darkness or scent.
- **The moon keeps step with the calendar,** unless the viewer moves it or goes back.

The proofs take the temperature, the moon's rising, and the size and place of each beam, ring and cloud as given. They would still hold if the spawning came to nothing, or if the simulation mixed up two copies of the reef. All of that is only tested, and so are these rules:
- **Timing pays.** Colonies that spawn together have over two thirds of their eggs fertilized, and those that the lamp has scattered have under a third.
- **The current carries rings, clouds and eggs alike.** The water has each living egg once, gold just if it's fertilized, and none is released on a skipped day. An egg fills only one fish, and a larva settles where it has swum to, with even odds of each trait from either parent.
- **A pink cloud outlasts its sperm.** The sperm lasts 18 seconds. The dye that shows about where it is lasts up to 45, so a late egg can drift through pink and not turn gold.
- **The beam is drawn where the lamp reaches, and moonlight when the corals feel it.** A colony whose foot is in the beam is drawn wholly lit. It may mistake the lamp for a full moon, and then spawn alone.
- **The lamp may affect an unlit colony by way of others.** That colony may lose a lit neighbor's scent or sperm, and the fish have fewer other eggs to eat. The lamp also slows the clock, which changes where the fish are and which eggs are lucky. But scent and the swell go by the reef's minutes, and the clock keeps one pace while there's spawn in the water. So in unstirred water, a species that's wholly out of the beam spawns at its usual minutes.
- **A reef can die.** A viewer who hides every dark night kills it in twelve years, and the page then says so and offers a new one. Left alone, the first three reefs keep six or more of every species for twenty years, but one of the first forty loses a species.

### Accounts and families
Each colony has an account for each year, from the one in which it settles. Its name is its species and a number, which counts from 1 across all species.

These rules are proved:
- **A number names one colony for good.** Each new colony takes the next, and none is given out twice on a reef, in any try.
- **Each egg and each new colony is credited once to its mother and, if fertilized, once to its father,** even if the egg is eaten later. A year's accounts add up to the Eggs, Fertilized and Settled of its logbook row, for mothers and for fathers.
- **An account has the date and minute of the colony's first egg.** It spawned **in step** if another of its species released a first egg within 30 minutes of that, and stands within 320 to its left or right, which is a fifth of the reef. Both limits are inclusive. Otherwise it spawned **alone**, as the first to go does until a neighbor follows.
- **An account counts the dark lost to the lamp,** which is the moonless minutes of the watch that the colony spent in the beam, while ripe and not yet ready. Skipped days count, and a thin crescent counts as no moon.
- **Only the passing of time writes in the accounts, and a finished year's never change,** even by Again. So they don't say who has died since.
- **The chart's times take in every mark, and two marks on one line are kept some minutes apart.**

These are only tested:
- **A finished year's accounts are those that it really ended with.** They add up to its row's Colonies and Spawned too, and each says why a colony had no egg.
- **Keeping accounts changes no colony's moment and no egg's fate.** The compiler does check that the code that keeps them can't change the reef or its luck.
- **The chart has a panel for each night with a first egg.** All of a year's panels have the same times, and no mark hides another. A mark shows a new colony for either parent, but the lines below count each once, by its mother. The logbook opens at this year, and the chosen year stays chosen at new year.
- **A colony's count of children includes the dead,** but its lines run only to the living, dashed to parents and solid to children. One that's fading in its last autumn is alive until new year.

### Trying a night again
It's proved that **Again puts back a saved evening whole,** with its moon, lamp, water, fish and luck. Only the numbers of the undone colonies stay used, so the next try's go on from them. That evening is a 17:15 of this year that has already come, and if there's none, nothing changes. Saving it changes nothing else, moving the moon, the lamp or the water doesn't alter it, and the clock never goes back by itself.

These rules are only tested:
- **It goes to the latest evening on which a colony released its first egg,** as 17:15 began, even if none spawned in the try since. So it's disabled on a new reef, and from each new year, until a colony spawns.
- **The try that's given up never happened.** Nothing of it stays in the picture or the logbook, and the other rules are about the try that stands. A night that's left alone both times comes out the same, and leads to the same later years but for the numbers, of which none is left out.
- **Pause and Faster stay as they're set, and a drag ends.** A held `r` goes back once.

### The page
It's proved that **a tap moves no water, and one that's not on the lamp or the moon changes nothing in the world.** Only a drag and the keys move the water, and only a press, a drag and the keys place the moon.

These rules are only tested:
- **A press that slips by up to 14 pixels is a tap.** A press on the moon or its ring holds it, unless they're hidden, and a drag anywhere in the sky takes it along. Turning the phone ends a press.
- **Looking changes nothing.** A viewer who only uses cards, the logbook, Pause and Faster, or turns the phone, gets the same reef as one who touches nothing.
- **A colony that a key or a finger has chosen keeps its card, ring and lines** until the viewer chooses another, or puts it away with Escape or a tap on open water or empty sky. A mouse that moves onto a colony takes over, and shows just what it points at. Drags, the lamp and other moves of the mouse leave the card alone, though it's faint during a drag. It also goes when the colony dies, when Again undoes it, and when a new reef is founded.
- **The moon or its ring, its track and its phase always show while the page is paused or the viewer is moving the moon.** They may be hidden while the months race by.
- **A moon near the sun is a crescent, too thin for the corals to notice.** The story says so while one is up and they're waiting, unless the days are racing by. News of spawn in the water comes first, and so does a lamp that hides the night from all that wait. The story doesn't flicker between eggs and larvae.
- **The smallest windows that work are 568×320 and 320×568.** In those and in larger ones, the cards and the logbook fit, and the six buttons stay in view and in place all year. In short windows such as 800×360, the heading keeps off the moon and the gauges off the corals. In one that's also no wider than 660 pixels, the gauges leave out their counts.
- **A reef isn't kept.** A reload loses it and its logbook, and so does "Found a new reef", which doesn't ask first.

## Known blemishes
A September night's heading can run into the chart's first time. On a touch screen of 320×568, the Scent gauge's "46 spawned" loses its last letter. In a short window, a card at rest can cover the moon or the lamp.

## The code
It's all in site/src, and sea/world.stet is the place to start. A module's tests are in it or beside it.

| Folder | What it has |
|-|-|
| rules | Colonies, eggs, the moon, the lamp and the ledger of accounts, in whole numbers, with most of the claims |
| sea | The simulation: the current, what drifts in it, the fish, and the pace of the clock |
| draw | The shaders. There are no images, since each shape is cut out of a quad |
| page | The viewer's input, and the words, gauges, cards, dialogs and chart |
| page_tests | The tests that open the page in a browser, in a file for each subject |

The page uses Stet's look, icons, dialog, tooltips, shortcuts, floating panel and data table. It leaves extra/zoomable and extra/gestures, since the whole reef is always in view and a drag moves the moon or the water. It leaves toasts, since the story already gives the news. Stet has no part for charts. The marks are radio buttons, which have their own arrow keys, so widgets/list_keys isn't needed. The year is chosen from a select and not from tabs, since a reef may have hundreds.
