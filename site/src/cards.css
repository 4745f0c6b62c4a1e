button.small :global(svg) { color: var(--event) }
button.small:disabled :global(svg) { color: inherit }

.cards { display: flex; flex-wrap: wrap; gap: 0.75rem; outline: none }
.cards > p { margin: 0 }

article {
  display: grid;
  flex: 1 1 17.5rem;
  grid-template-rows: auto 1fr auto;
  gap: 0.3rem;
  min-width: 0;
  padding: 0.4rem 0.75rem 0.75rem;
  border-radius: 0.5rem;
  background: color-mix(in srgb, var(--event) 7%, var(--card));
}

article[data-event="sale"] { flex-basis: 12rem }
article[data-event="departure"] { flex-basis: 38rem }
header { display: flex; align-items: center; justify-content: space-between }
header button { margin-right: -0.4rem }
h3 { display: flex; align-items: center; gap: 0.4rem; margin: 0; font-size: 0.95rem; color: var(--event) }
article p { margin: 0 0 0.3rem; font-size: 0.88rem }
.details { display: grid; grid-auto-flow: column; grid-template-columns: 8.7rem; grid-auto-columns: minmax(0, 9rem); gap: 0.5rem }
.details:has(.reason) { grid-auto-columns: minmax(0, 12rem) }
.reason { gap: 0.3rem; font-size: 0.93rem }
.reason select { width: 100%; min-width: 0 }

.outcomes { margin-top: 0.3rem; font-size: 0.88rem }
.outcomes h4 { margin: 0 0 0.2rem; font: 500 0.78rem var(--font-sans); color: var(--muted-foreground) }
.outcomes dl { display: block; margin: 0 }
.outcomes dl div { display: flex; justify-content: space-between; gap: 1rem }
.outcomes :is(dt, dd) { margin: 0; font: inherit; color: inherit; font-variant-numeric: tabular-nums }
.outcomes .chosen { color: var(--event); font-weight: 600 }

/* Where there's room, the outcomes stand beside the rest of the card. */
@media (width >= 44rem) {
  article:has(.outcomes) { grid-template-columns: minmax(0, 1fr) 14.5rem; column-gap: 1.2rem }
  header { grid-column: 1 / -1 }
  .outcomes { grid-area: 2 / 2 / span 2; margin: 0 }
}
