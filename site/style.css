@import "stet/look";

@palette { color: #f2679b; gray: cool }

:root { --font-heading: "Iowan Old Style", "Palatino Linotype", Palatino, Georgia, serif; --font-size: 14px; }
html, body { margin: 0; height: 100%; overflow: hidden; background: #030612; }
canvas { position: fixed; inset: 0; width: 100%; height: 100%; touch-action: none; }
canvas.over-moon, canvas.over-sky { cursor: grab; }
canvas.over-lamp { cursor: pointer; }
.no-gpu { position: fixed; inset: 40% 1rem auto; text-align: center; font-size: 1.2rem; }

/* The heading lets the pointer through to the sky behind it. */
main > header {
  position: fixed; inset: 0 0 auto; padding: 0.6rem 1.1rem 1.6rem;
  display: grid; grid-template-columns: 1fr auto 1fr; column-gap: 1.5rem; align-items: baseline;
  color: white; text-shadow: 0 1px 5px #0009; background: linear-gradient(#03061266, transparent);
  pointer-events: none; user-select: none;
}
main > header > * { margin: 0; }
h1 { font-size: 1.2rem; font-weight: 500; white-space: nowrap; }
.date { grid-area: 2 / 1; font-variant-numeric: tabular-nums; opacity: 0.85; }
.story { grid-area: 1 / 2; font: italic 1.1rem var(--font-heading); color: #ffe3ee; text-align: center; }
.hint { grid-area: 2 / 2; text-align: center; font-size: 0.9rem; opacity: 0.8; }

main > footer {
  position: fixed; inset: auto 0 0; padding: 1rem 1.1rem 0.5rem;
  display: flex; flex-wrap: wrap; gap: 0.6rem 2rem; align-items: center; justify-content: space-between;
  background: linear-gradient(transparent, #030612d9 40%); font-variant-numeric: tabular-nums;
  pointer-events: none;
}

/* What the gauges say never changes the room that they take, so it can't move the buttons. */
.cues { contain: inline-size; display: flex; flex: 0 1 36rem; overflow-x: clip; gap: 1.2rem; margin: 0; padding: 0; list-style: none; }
.cues li { flex: 1; display: grid; grid-template-columns: auto 1fr; gap: 0.15rem 0.5rem; margin: 0; line-height: 1.2; white-space: nowrap; }
.cues span { text-align: right; font-size: 0.8rem; align-self: end; }
.cues progress, .cues small { grid-column: 1 / -1; }
.cues progress { width: 100%; height: 3px; margin: 0; }

.tally { display: flex; gap: 1rem; margin: 0; line-height: 1.15; }
.tally div { display: flex; flex-direction: column-reverse; min-width: 3.6rem; }
.tally dt { font-size: 0.8rem; font-weight: normal; color: var(--muted-foreground); }
.tally dd { contain: inline-size; margin: 0; font-size: 1.3rem; }
.tally .eggs dd { color: #ff8fb5; }
.tally .gold dd { color: #ffd56b; }

.buttons { display: flex; gap: 0.2rem; pointer-events: auto; }
.buttons [aria-pressed="true"] { color: #ffd56b; }
dialog { pointer-events: auto; }
dialog.logbook { width: 58rem; margin-top: 1rem; } /* Its top stays put as the chart grows. */
dialog h2:focus { outline: none; }

.logbook > header { display: flex; gap: 0.5rem; align-items: center; }
.logbook > header > h2 { flex: 1; margin: 0; }
.logbook > header > select { width: auto; margin: 0; }

/* The table's columns share its width, so that all six fit on a phone. */
.years table { table-layout: auto; width: 100%; min-width: 0; }
.years :is(col, th) { width: auto !important; }

.chart { --pink: #ff6fa3; --gold: #ffd23f; display: grid; gap: 0.9rem; }
.no-eggs { margin: 0; padding: 1.5rem 0; text-align: center; color: var(--muted-foreground); }
.legend { display: flex; flex-wrap: wrap; gap: 0.1rem 1rem; margin: 0; padding: 0; list-style: none; font-size: 0.8rem; }
.legend li { display: flex; gap: 0.3rem; align-items: center; margin: 0; }
.legend .glyph { fill: #aab2c0; }
.shades { width: 3rem; height: 0.6rem; border-radius: 1rem; background: linear-gradient(to right in srgb, var(--pink), var(--gold)); }
.glyph { display: block; width: 20px; height: 20px; }
.glyph .lost-dark { fill: none; stroke: white; stroke-width: 2.2; }
.glyph .has-child { stroke: #14161c; stroke-width: 2.2; }

/* A mark's middle is at its minute, so the rows leave room for half of one at each end. */
.night > div { display: grid; grid-template-columns: 5.2rem minmax(0, 1fr); column-gap: 1rem; padding: 3px 1rem 0 0; }
.night > .heading { position: sticky; top: -1.5rem; z-index: 1; background: var(--popover); }
.night h3 { margin: 0; font: 600 0.85rem var(--font-sans); white-space: nowrap; }
.night h4 { margin: 0; font: 0.75rem/20px var(--font-sans); white-space: nowrap; color: var(--muted-foreground); }
.axis { position: relative; height: 1.1rem; font-size: 0.75rem; color: var(--muted-foreground); }
.axis span { position: absolute; translate: -50%; }
.marks { position: relative; background: linear-gradient(to right, #ffffff24 1px, transparent 1px) 0 0 / calc(100% / var(--steps)) #ffffff0a; }
.mark { position: absolute; display: block; translate: -50%; border-radius: 4px; cursor: pointer; fill: color-mix(in srgb, var(--gold) var(--share), var(--pink)); }
.mark input { position: absolute; inset: 0; width: 100%; height: 100%; margin: 0; opacity: 0; cursor: inherit; scroll-margin: 3rem; }
.mark:has(:checked) { box-shadow: 0 0 0 1.5px #7fd4ff; background: #7fd4ff33; }
.mark:has(:focus-visible) { outline: 2px solid white; }

.summary { display: grid; gap: 0.2rem; margin: 0; font-variant-numeric: tabular-nums; }
.summary :is(dt, dd) { display: inline; margin: 0; font-size: 0.85rem; }
.summary dt { font-weight: 600; color: inherit; }

/* The chosen account stays in view while the chart scrolls, beside it or else below it. */
.year { display: grid; grid-template-columns: minmax(0, 1fr) 13rem; gap: 1rem; align-items: start; }
.statement { position: sticky; top: 0; z-index: 2; padding: 0.5rem; border-radius: var(--radius); background: #0a0f24; }
.statement select { width: 100%; }
.statement dl { display: grid; gap: 0; margin: 0; font-size: 0.8rem; line-height: 1.3; }
.statement dt { margin: 0.35rem 0 0; font-size: inherit; font-weight: normal; color: var(--muted-foreground); }
.statement dd { margin: 0; }

.chosen { position: fixed; width: 1.6rem; height: 1.6rem; translate: -50% -50%; border: 2px solid white; border-radius: 50%; pointer-events: none; }
.floating-panel.colony { border-radius: var(--radius); padding: 0.6rem 0.8rem; background: #0a0f24e6; line-height: 1.3; pointer-events: none; }
.dragging .floating-panel.colony { opacity: 0.25; } /* It may be in front of the moon or the lamp. */
.colony p { margin: 0.15rem 0; color: #ffc2d8; }
.colony p.lit { color: #ffd56b; }
.colony small { display: block; width: 16rem; color: var(--muted-foreground); }
.colony .brief { margin: 0.3rem 0; color: inherit; }
.family { margin: 0; padding: 0; list-style: none; font-size: 0.8rem; }
.family li { margin: 0; }
.family :is(.parent, .child)::before { content: ""; display: inline-block; width: 1.3rem; margin-right: 0.4rem; vertical-align: middle; border-top: 2px solid white; }
.family .parent::before { border-top: 2px dashed #5cc4ff; }

@media (max-width: 900px) {
  main > header { display: block; }
  .story, .hint { margin-top: 0.3rem; text-align: left; }
}

@media (max-width: 740px) {
  dialog.logbook { max-width: calc(100vw - 1rem); padding-inline: 0.75rem; }
  .years :is(th, td) { padding-inline: 0.2rem; }
  .years th button { max-width: none; margin-inline: 0; padding-inline: 0; gap: 0; font-size: 12px; }
  .years th:not([aria-sort$="ending"]) svg { display: none; }
  .night > div { grid-template-columns: minmax(0, 1fr); padding: 0 1rem; }
  .night :is(h3, h4) { margin-left: -1rem; }
}

@media (max-width: 560px) {
  main > footer { justify-content: center; }
  .cues { gap: 0.7rem; }
  .cues li { grid-template-columns: 1fr; }
  .cues span { min-height: 1.2em; text-align: left; }
  .summary dt { display: block; }
  .year { display: block; }
  .statement { inset: auto 0 -1.5rem; margin-top: 0.8rem; }
  .statement dl { grid-template-columns: auto 1fr; column-gap: 0.8rem; align-items: baseline; }
  .statement dt { margin-top: 0.15rem; }
  .mark input { scroll-margin-bottom: 11rem; }
}

/* In a short window, the words keep to the strips above the moon's track and below the corals. */
@media (max-height: 500px) and (min-width: 561px) {
  main > header { display: grid; grid-template-columns: auto 1fr; padding: 1px 0.6rem 0; column-gap: 1rem; line-height: 16px; }
  h1 { font-size: 14px; line-height: inherit; }
  .date { justify-self: start; font-size: 12px; }
  .story { justify-self: end; margin: 0; font-size: 14px; line-height: inherit; }
  .hint { position: fixed; inset: 36% 0 auto; text-align: center; }

  main > footer { flex-wrap: nowrap; gap: 0.8rem; height: 28px; padding: 0 0.2rem 0 0.6rem; }
  .cues { gap: 0.7rem; font-size: 11px; }
  .cues li { gap: 1px 0.3rem; line-height: 1; }
  .cues span, .cues small, .tally dt { font-size: 11px; line-height: 1; }
  .cues progress { height: 2px; }
  .tally { gap: 0.6rem; line-height: 1; }
  .tally div { min-width: 2.4rem; }
  .tally dd { font-size: 14px; }
  .floating-panel.colony { padding-block: 0.3rem; font-size: 12px; line-height: 1.2; }
  .colony small, .family { width: 32rem; font-size: inherit; line-height: inherit; }
  .family { display: flex; flex-wrap: wrap; gap: 0 1rem; }
  .buttons { gap: 0; }
  .buttons > button { width: 30px; height: 28px; min-width: 0; min-height: 0; }
}

/* A narrower one closes up, to leave room for six buttons. */
@media (max-height: 500px) and (min-width: 561px) and (max-width: 740px) {
  main > footer, .cues, .tally { gap: 0.4rem; }
  .buttons > button { width: 28px; }
}

/* The narrowest has room for a gauge's reading, but not for its count as well. */
@media (max-height: 500px) and (min-width: 561px) and (max-width: 660px) {
  .cues li { grid-template-columns: 1fr; }
  .cues span { order: 1; min-height: 1em; text-align: left; }
  .cues small { display: none; }
}
