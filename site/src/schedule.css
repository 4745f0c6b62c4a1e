.what[data-event] { color: var(--event); font-weight: 600 }
b { color: var(--vested); font-weight: 600 }

/* The table takes its color from the page's, and here it's on a sheet. */
.rows :global(tr) { --row-background: var(--card) }

@media (width >= 40rem) {
  .rows :global(td) { padding-block: 0.35rem; height: auto }
}
