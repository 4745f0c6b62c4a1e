button.small :global(svg) { color: var(--event) }
button.small:disabled :global(svg) { color: inherit }

.cards { display: flex; flex-wrap: wrap; gap: 0.75rem; outline: none }
.cards > p { margin: 0 }

article {
  display: grid;
  flex: 1 1 17.5rem;
  grid-template-rows: auto 1fr auto;
  gap: 0.3rem;
  min-width: 0;
  padding: 0.4rem 0.75rem 0.75rem;
  border-radius: 0.5rem;
  background: color-mix(in srgb, var(--event) 7%, var(--card));
}

article[data-event="sale"] { flex-basis: 12rem }
article[data-event="departure"] { flex-basis: 22rem }
header { display: flex; align-items: center; justify-content: space-between }
header button { margin-right: -0.4rem }
h3 { display: flex; align-items: center; gap: 0.4rem; margin: 0; font-size: 0.95rem; color: var(--event) }
article p { margin: 0 0 0.3rem; font-size: 0.88rem }
.details { display: grid; grid-auto-flow: column; grid-template-columns: 8.7rem; grid-auto-columns: minmax(0, 9rem); gap: 0.5rem }
.details:has(.reason) { grid-auto-columns: minmax(0, 12rem) }
.reason { gap: 0.3rem; font-size: 0.93rem }
.reason select { width: 100%; min-width: 0 }
