@import "stet/look";

@palette { color: #f2679b; gray: cool }

:root { --font-heading: "Iowan Old Style", "Palatino Linotype", Palatino, Georgia, serif; --font-size: 14px; }
html, body { margin: 0; height: 100%; overflow: hidden; background: #030612; }
canvas { position: fixed; inset: 0; width: 100%; height: 100%; touch-action: none; }
canvas.over-moon { cursor: grab; }
canvas.over-lamp { cursor: pointer; }
.no-gpu { position: fixed; inset: 40% 1rem auto; text-align: center; font-size: 1.2rem; }

/* The heading lets the pointer through to the sky behind it. */
main > header {
  position: fixed; inset: 0 0 auto; padding: 0.6rem 1.1rem 1.6rem;
  display: grid; grid-template-columns: 1fr auto 1fr; column-gap: 1.5rem; align-items: baseline;
  color: white; text-shadow: 0 1px 5px #0009; background: linear-gradient(#03061266, transparent);
  pointer-events: none; user-select: none;
}
main > header > * { margin: 0; }
h1 { font-size: 1.2rem; font-weight: 500; white-space: nowrap; }
.date { grid-area: 2 / 1; font-variant-numeric: tabular-nums; opacity: 0.85; }
.story { grid-area: 1 / 2; font: italic 1.1rem var(--font-heading); color: #ffe3ee; text-align: center; }
.hint { grid-area: 2 / 2; text-align: center; font-size: 0.9rem; opacity: 0.8; }

main > footer {
  position: fixed; inset: auto 0 0; padding: 1rem 1.1rem 0.5rem;
  display: flex; flex-wrap: wrap; gap: 0.6rem 2rem; align-items: center; justify-content: space-between;
  background: linear-gradient(transparent, #030612d9 40%); font-variant-numeric: tabular-nums;
  pointer-events: none;
}

.cues { display: flex; flex: 0 1 36rem; gap: 1.2rem; margin: 0; padding: 0; list-style: none; }
.cues li { flex: 1; display: grid; grid-template-columns: auto 1fr; gap: 0.15rem 0.5rem; margin: 0; line-height: 1.2; white-space: nowrap; }
.cues span { text-align: right; font-size: 0.8rem; align-self: end; }
.cues progress, .cues small { grid-column: 1 / -1; }
.cues progress { width: 100%; height: 3px; margin: 0; }

.tally { display: flex; gap: 1rem; margin: 0; line-height: 1.15; }
.tally div { display: flex; flex-direction: column-reverse; min-width: 3.6rem; }
.tally dt { font-size: 0.8rem; font-weight: normal; color: var(--muted-foreground); }
.tally dd { margin: 0; font-size: 1.3rem; }
.tally .eggs dd { color: #ff8fb5; }
.tally .gold dd { color: #ffd56b; }

.buttons { display: flex; gap: 0.2rem; pointer-events: auto; }
.buttons [aria-pressed="true"] { color: #ffd56b; }
dialog { pointer-events: auto; }
dialog.logbook { width: 44rem; }
dialog h2:focus { outline: none; }

.chosen { position: fixed; width: 1.6rem; height: 1.6rem; translate: -50% -50%; border: 2px solid white; border-radius: 50%; pointer-events: none; }
.floating-panel.colony { border-radius: var(--radius); padding: 0.6rem 0.8rem; background: #0a0f24e6; line-height: 1.3; pointer-events: none; }
.colony p { margin: 0.15rem 0; color: #ffc2d8; }
.colony p.lit { color: #ffd56b; }
.colony small { display: block; width: 15rem; color: var(--muted-foreground); }

@media (max-width: 900px) {
  main > header { display: block; }
  .story, .hint { margin-top: 0.3rem; text-align: left; }
}

/* The logbook's columns give up their fixed widths, so that all six fit. */
@media (max-width: 740px) {
  dialog.logbook { max-width: calc(100vw - 1rem); padding-inline: 0.75rem; }
  .years table { table-layout: auto; width: 100%; min-width: 0; }
  .years :is(col, th) { width: auto !important; }
  .years :is(th, td) { padding-inline: 0.2rem; }
  .years th button { max-width: none; margin-inline: 0; padding-inline: 0; gap: 0; font-size: 12px; }
  .years th:not([aria-sort$="ending"]) svg { display: none; }
}

@media (max-width: 560px) {
  main > footer { justify-content: center; }
  .cues { gap: 0.7rem; }
  .cues li { grid-template-columns: 1fr; }
  .cues span { min-height: 1.2em; text-align: left; }
}

/* In a short window, the words keep to the strips above the moon's track and below the corals. */
@media (max-height: 500px) and (min-width: 561px) {
  main > header { display: grid; grid-template-columns: auto 1fr; padding: 1px 0.6rem 0; column-gap: 1rem; line-height: 16px; }
  h1 { font-size: 14px; line-height: inherit; }
  .date { justify-self: start; font-size: 12px; }
  .story { justify-self: end; margin: 0; font-size: 14px; line-height: inherit; }
  .hint { position: fixed; inset: 36% 0 auto; text-align: center; }

  main > footer { flex-wrap: nowrap; gap: 0.8rem; height: 28px; padding: 0 0.2rem 0 0.6rem; }
  .cues { gap: 0.7rem; font-size: 11px; }
  .cues li { gap: 1px 0.3rem; line-height: 1; }
  .cues span, .cues small, .tally dt { font-size: 11px; line-height: 1; }
  .cues progress { height: 2px; }
  .tally { gap: 0.6rem; line-height: 1; }
  .tally div { min-width: 2.4rem; }
  .tally dd { font-size: 14px; }
  .buttons { gap: 0; }
  .buttons > button { width: 30px; height: 28px; min-width: 0; min-height: 0; }
}
