.readout {
  display: flex;
  flex-wrap: wrap;
  align-items: end;
  justify-content: space-between;
  gap: 0.5rem 1.5rem;
  container-type: inline-size;
}

h2 { min-width: 9.5rem; margin: 0; font-size: 1.5rem; line-height: 1.2 }
h2 small, dt { display: block; font: 500 0.78rem/1.5 var(--font-sans); letter-spacing: 0; color: var(--muted-foreground) }

/* Every total has room for the whole grant, so that nothing jumps as the numbers change. */
dl {
  display: grid;
  grid-template-columns: repeat(4, minmax(calc(var(--digits) * 1ch), 1fr));
  gap: 1.2em;
  margin: 0;
  font-size: min(1.5rem, 100cqi / (var(--digits) * 2.6 + 3.6));
}

dl div { position: relative; text-align: center }
dd { margin: 0; font-size: 1em; line-height: 1.2; font-weight: 600; font-variant-numeric: tabular-nums }

/* The totals are set out as the sum that they are. */
dl div + div::before {
  content: "+";
  position: absolute;
  bottom: 0;
  left: -0.6em;
  translate: -50%;
  line-height: 1.2;
  color: var(--muted-foreground);
}

dl .granted::before { content: "=" }
.vested dd { color: var(--vested) }
.unvested dd { color: var(--muted-foreground) }
.forfeited dd { color: var(--forfeited) }

.cursor-area { position: absolute; inset: 0; z-index: 2; cursor: crosshair; touch-action: pan-y }
.cursor { position: absolute; inset-block: 0; border-left: 1px solid var(--foreground); pointer-events: none }

.cursor i {
  position: absolute;
  width: 0.65rem;
  height: 0.65rem;
  translate: -55% -50%;
  border: 2px solid var(--card);
  border-radius: 50%;
  background: var(--foreground);
}

@media (width < 40rem) {
  dl { flex: 1 0 100% }
  h2 { font-size: 1.15rem }
}
