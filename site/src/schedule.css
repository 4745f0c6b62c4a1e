.what[data-event] { color: var(--event); font-weight: 600 }
b { color: var(--vested); font-weight: 600 }

@media screen {
  .rows { max-height: 34rem }
}

/* The table takes its color from the page's, and here it's on a sheet. */
.rows { --background: var(--card) }
.rows :global(td) { padding-block: 0.35rem; height: auto }
