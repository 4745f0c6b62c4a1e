.plot {
  position: relative;
  height: clamp(13rem, 36vh, 26rem);
  background: var(--unvested-fill);
}

.gridline {
  position: absolute;
  inset-inline: 0;
  border-top: 1px solid var(--border);
}

.gridline div {
  position: absolute;
  left: calc(-1 * var(--axis-width));
  z-index: 1;
  display: grid;
  min-width: calc(var(--axis-width) - 0.4rem);
  background: var(--card);
  justify-items: end;
  translate: 0 -50%;
  font-size: var(--axis-font);
  line-height: 1.2;
  white-space: nowrap;
  color: var(--muted-foreground);
}

/* The lowest label stands above its line, clear of the first date. */
.gridline:first-child div { translate: 0 -85% }

.steps {
  position: absolute;
  inset: 0;
  width: 100%;
  height: 100%;
  max-width: none;
  overflow: visible;
  pointer-events: none;
}

.steps path { vector-effect: non-scaling-stroke; stroke-linejoin: round }
.scheduled-area { fill: var(--vested-fill) }
.early-area { fill: var(--early-fill) }
.vested-line { fill: none; stroke: var(--vested); stroke-width: 2.5 }
.planned-line { fill: none; stroke: var(--muted-foreground); stroke-width: 1.25; stroke-dasharray: 3 3 }

.forfeited-area {
  position: absolute;
  top: 0;
  right: 0;
  background: var(--forfeited-hatch);
}

/* A period tints the steps, and its label goes when there's no room for it. */
.period {
  position: absolute;
  inset-block: 0;
  z-index: 1;
  container-type: inline-size;
  pointer-events: none;
}

.period span {
  position: absolute;
  inset: auto 0 0.15rem;
  text-align: center;
  font-size: 0.72rem;
  font-weight: 600;
  white-space: nowrap;
}

.waiting { border-right: 1px dotted var(--muted-foreground); color: var(--muted-foreground) }
.waiting span { inset: 0.3rem 0 auto }
.leave { background: color-mix(in srgb, var(--leave) 16%, transparent) }
.protection { top: auto; height: 0.6rem; border: solid var(--early); border-width: 0 2px 3px; color: var(--early) }

@container (width < 3.8rem) { .protection span { display: none } }
@container (width < 5.6rem) { .waiting span { display: none } }

.axis {
  position: relative;
  height: 2.6rem;
  border-top: 1px solid var(--muted-foreground);
}

.tick {
  position: absolute;
  display: grid;
  justify-items: center;
  translate: -50%;
  font-size: var(--axis-font);
  line-height: 1.25;
  white-space: nowrap;
  color: var(--muted-foreground);
}

.tick::before { content: ""; height: 0.3rem; border-left: 1px solid }
.tick b, .gridline b { color: var(--foreground); font-weight: 600 }

.legend {
  display: flex;
  flex-wrap: wrap;
  gap: 0.2rem 1rem;
  margin: 0;
  padding: 0;
  list-style: none;
  font-size: 0.78rem;
  color: var(--muted-foreground);
}

.legend li { display: flex; align-items: center; gap: 0.35rem; margin: 0 }
.legend li::before { content: ""; width: 0.9rem; height: 0.7rem; border-radius: 2px }
.legend .vested::before { background: var(--vested-fill) }
.legend .early::before { background: var(--early-fill) }
.legend .forfeited::before { background: var(--forfeited-hatch) }
.legend .planned::before { height: 0; border-top: 1.5px dashed }
