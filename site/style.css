@import "stet/look";

@palette { color: #14705a; gray: warm }

/* Each kind of share and event has one color, on the chart and wherever else it's mentioned. */
:root {
  --font-size: 14px;
  --font-heading: "Iowan Old Style", "Palatino Linotype", Charter, Georgia, "Liberation Serif", serif;
  --desk: light-dark(#f5f2ea, #131412);
  --vested: light-dark(#0f6a54, #63d3ae);
  --vested-fill: light-dark(#a9dbc6, #1e5545);
  --unvested-fill: light-dark(#fbfaf6, #1f201d);
  --early: light-dark(#8f5c00, #f0bd55);
  --early-fill: light-dark(#f8d888, #7d5f1c);
  --forfeited: light-dark(#b3363f, #f5929a);
  --forfeited-hatch: repeating-linear-gradient(
    135deg,
    color-mix(in srgb, var(--forfeited) 38%, transparent) 0 1.5px,
    color-mix(in srgb, var(--forfeited) 9%, transparent) 1.5px 6px
  );
  --leave: light-dark(#4f52bd, #aeb0fa);
}

[data-event="leave"] { --event: var(--leave) }
[data-event="sale"] { --event: var(--early) }
[data-event="departure"] { --event: var(--forfeited) }

html, body { background: var(--desk) }

.app {
  max-width: 96rem;
  margin-inline: auto;
  padding: 0 1.5rem 2rem;
}

.masthead {
  display: flex;
  flex-wrap: wrap;
  align-items: center;
  justify-content: space-between;
  gap: 0.5rem 1rem;
  padding-block: 0.9rem;
}

.masthead hgroup { flex: 1 1 20rem }
.masthead h1 { margin: 0; font-size: 1.6rem }
.masthead p { margin: 0; color: var(--muted-foreground) }

main { display: grid; grid-template-columns: minmax(0, 1fr); gap: 1rem; align-items: start }

@media (width >= 62rem) {
  main { grid-template-columns: 23rem minmax(0, 1fr) }
  main > :is(.summary, .schedule) { grid-column: 1 / -1 }
  main > .panel { grid-area: 1 / 1 }
}

/* Where the schedule fits beside them, the terms stay in sight all the way down the page. */
@media (width >= 79rem) {
  main > :is(.summary, .schedule) { grid-column: 2 }
  main > .panel { grid-row: 1 / span 3 }
}

.sheet {
  min-width: 0;
  padding: 1.1rem 1.25rem;
  border: 1px solid var(--border);
  border-radius: 0.8rem;
  background: var(--card);
}

.chart { display: grid; grid-template-columns: minmax(0, 1fr); gap: 0.7rem }

/* The axis is as wide as its labels. A phone can't spare that, so long ones reach over the plot. */
.timeline {
  --axis-font: 0.72rem;
  --axis-limit: 6rem;
  --axis-width: clamp(2.3rem, 0.4rem + var(--label-length) * 0.54 * var(--axis-font), var(--axis-limit));
  padding-inline: var(--axis-width) 0.5rem;
}

.under-chart { display: flex; flex-wrap: wrap; align-items: center; justify-content: space-between; gap: 0.6rem 1rem }
.under-chart .row { --gap: 0.4rem }

.sheet > header { display: flex; align-items: center; justify-content: space-between; gap: 1rem; margin-bottom: 0.8rem }
.sheet > header h2 { margin: 0; font: 700 1.35rem var(--font-heading) }
.toolbar { --gap: 0.3rem }

@media (width < 40rem) {
  .app { padding-inline: 0.5rem }
  .masthead hgroup { padding-inline: 0.4rem }
  .sheet { padding-inline: 0.8rem }
  .timeline { --axis-font: 0.62rem; --axis-limit: 2.8rem }
  .toolbar { --gap: 0; flex: 1 0 100%; justify-content: space-between }
  .toolbar > button:not(.icon) { gap: 0.2rem; padding-inline: 0.4rem; font-size: 0.85rem }
}

/* On paper, the summary stands in for the controls. */
@media print {
  html, body { background: none }
  .app { padding: 0 }
  main { display: block }
  .sheet { padding-inline: 0; border: 0 }
  .chart { print-color-adjust: exact; break-inside: avoid }
  .masthead p, .toolbar, .panel, .sheet button, .cards, .stretcher { display: none !important }
}
