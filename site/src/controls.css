.slider, .choice, .field { display: grid; gap: 0.3rem; align-content: start; min-width: 0 }
.slider > span, .choice > span, .field > span { font-size: 0.93rem; font-weight: 500 }
.slider > span { display: flex; justify-content: space-between; gap: 1rem }
.slider b { color: var(--primary-text); font-weight: 600; font-variant-numeric: tabular-nums }
input { width: 100%; min-width: 0 }
.segmented { display: flex; width: 100% }
.segmented button { flex: auto; padding-inline: 0.3rem }

.field { position: relative }

.field small {
  position: absolute;
  inset: calc(100% + 0.2rem) 0 auto;
  z-index: 3;
  padding: 0.3rem 0.5rem;
  border: 1px solid;
  border-radius: 0.4rem;
  background: var(--card);
  pointer-events: none;
}
