.panel { padding-block: 0.4rem 0.2rem }
.panel :global([role="tab"]) { flex: 1; justify-content: center; font-weight: 600 }
.panel :global([role="tabpanel"]) { margin: 0; padding: 0 }
.panel :global(section) { display: grid; gap: 0.65rem; min-width: 0; padding-block: 0.85rem 1rem }
.panel :global(section + section) { border-top: 1px solid var(--border) }
.panel :global(h2) { margin: 0; font: 700 1.2rem var(--font-heading) }
.panel :global(label) { gap: 0.3rem; font-size: 0.93rem }
.panel :global(.pair) { display: grid; grid-template-columns: 1fr 1.15fr; gap: 0.75rem }
.panel :global(.hint) { margin: 0; font-size: 0.88rem; color: var(--muted-foreground) }

.thumbnail { position: sticky; top: 0; z-index: 4; padding-block: 0.6rem; background: var(--card) }
.thumbnail > div { position: relative; height: 5.5rem; background: var(--unvested-fill) }
.thumbnail small { position: absolute; top: 0.8rem; left: 0.4rem; display: grid; line-height: 1.3 }
.thumbnail b { color: var(--vested) }

/* The terms scroll by themselves, so that the staircase stays in sight as they're changed. */
@media (width >= 62rem) {
  .thumbnail { display: none }

  .panel {
    position: sticky;
    top: 1rem;
    max-height: calc(100dvh - 6rem);
    overflow-y: auto;
    scrollbar-width: thin;
  }
}
