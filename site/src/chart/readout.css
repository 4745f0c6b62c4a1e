.readout {
  display: flex;
  flex-wrap: wrap;
  align-items: end;
  justify-content: space-between;
  gap: 0.5rem 1.5rem;
}

h2 { min-width: 9.5rem; margin: 0; font-size: 1.5rem; line-height: 1.2 }
h2 small, dt { display: block; font: 500 0.78rem/1.5 var(--font-sans); letter-spacing: 0; color: var(--muted-foreground) }

dl { display: flex; flex-wrap: wrap; gap: 0 2rem; margin: 0 }
dl div { position: relative; min-width: 4.6rem; text-align: center }
dd { margin: 0; font-size: 1.5rem; line-height: 1.2; font-weight: 600; font-variant-numeric: tabular-nums }

/* The totals are set out as the sum that they are. */
dl div + div::before {
  content: "+";
  position: absolute;
  bottom: 0.1rem;
  left: -1rem;
  translate: -50%;
  font-size: 1.1rem;
  color: var(--muted-foreground);
}

dl .granted::before { content: "=" }
.vested dd { color: var(--vested) }
.unvested dd { color: var(--muted-foreground) }
.forfeited dd { color: var(--forfeited) }

.cursor-area { position: absolute; inset: 0; z-index: 2; cursor: crosshair; touch-action: pan-y }
.cursor { position: absolute; inset-block: 0; border-left: 1px solid var(--foreground); pointer-events: none }

.cursor i {
  position: absolute;
  width: 0.65rem;
  height: 0.65rem;
  translate: -55% -50%;
  border: 2px solid var(--card);
  border-radius: 50%;
  background: var(--foreground);
}

@media (width < 40rem) {
  dl { flex: 1 0 100%; justify-content: space-between; gap: 0 1rem }
  dl div { min-width: 3.6rem }
  dl div + div::before { left: -0.65rem; bottom: 0 }
  h2, dd { font-size: 1.15rem }
}
