.what[data-event] { color: var(--event); font-weight: 600 }
b { color: var(--vested); font-weight: 600 }

/* The table takes its color from the page's, and here it's on a sheet. */
.rows :global(tr) { --row-background: var(--card) }

@media (width >= 40rem) {
  .rows :global(td) { padding-block: 0.35rem; height: auto }
}

/* On a screen, the numbers get the room that they need, and the words wrap in all that's left. */
@media screen {
  .rows :global(table) { min-width: 0 }
  .rows :global(th:nth-child(2)) { width: auto }
  .rows :global(th.numeric) { width: max(var(--digits) * 8px + 12px, 96px) }
  .rows :global(.numeric) { padding-inline-start: 0 }
}

/* A table that's up to 48rem wide turns its rows into cards. What happens then runs on from the date,
   and the totals share the line below. The row is set as text, so that long words can use the whole
   of a second line. The other cells float, since inline ones would run together when they're copied.
   Only narrow paper gets these rules, and there the table isn't a container unless it's made one. */
@media screen, (width < 40rem) {
  .rows { container-type: inline-size }

  @container (width <= 48rem) {
    .rows :global(tbody tr) { position: relative; display: flow-root; padding-block: 0.45rem; line-height: 1.35 }
    .rows :global(tbody td) { display: inline; padding: 0; font-size: 0.85rem }
    .rows :global(tbody td)::before { display: none }
    .rows :global(tbody td:first-child) { float: left; width: auto; height: 1rem; min-height: 0; margin-right: 0.5rem; overflow: visible }

    /* Short words stay together. Long ones shrink to fit two lines, as far as they can still be read. */
    .what { font-size: 0.8rem; white-space: nowrap }

    .what.long {
      font-size: clamp(0.6rem, (200vw - 14rem - var(--digits) * 0.5rem) / var(--letters) * 2, 0.8rem);
      font-weight: 400;
      white-space: normal;
    }

    /* This keeps the first line's end free for that day's shares. */
    .rows :global(tbody tr)::before { content: ""; float: right; width: calc((var(--digits) + 1) * 0.5rem); height: 1rem }
    .rows :global(tbody td.card-top) { position: absolute; top: 0.5rem; right: 0 }
    .rows :global(tbody td.wrap)::after { content: ""; display: block }

    .rows :global(tbody td.total) {
      float: left;
      width: auto;
      min-width: 31%;
      padding-right: 0.5em;
      font-size: min(0.8rem, (100vw - 3rem) / (16.5 + var(--digits)));
      text-align: start;
    }

    .rows :global(tbody td.total:last-child) { min-width: 0; padding: 0 }
    .rows :global(tbody td.total)::before { display: inline; float: none; width: auto; margin: 0 0.3em 0 0; padding: 0; font-size: inherit }
  }
}
