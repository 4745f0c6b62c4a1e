.panel { display: grid; align-content: start; padding-block: 0 }
section { display: grid; gap: 0.65rem; min-width: 0; padding-block: 0.85rem 1rem }
section + section { border-top: 1px solid var(--border) }
h2 { margin: 0; font-size: 1.15rem }
label { gap: 0.3rem; font-size: 0.93rem }
.pair { display: grid; grid-template-columns: 1fr 1.15fr; gap: 0.75rem }

/* The terms scroll by themselves, so that the staircase stays in sight as they're changed. */
@media (width >= 62rem) {
  .panel {
    position: sticky;
    top: 1rem;
    max-height: calc(100dvh - 6rem);
    overflow-y: auto;
    scrollbar-width: thin;
  }
}
