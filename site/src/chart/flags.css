/* A handle is only as wide as its pole. It's the flag and the pin that are grabbed. */
.handle { position: absolute; width: 2px; margin-left: -1px; outline: none; user-select: none; cursor: grab }
.handle:has(.flag) { background: var(--event) }
.handle.held { cursor: grabbing }
.handle > span { position: absolute; z-index: 3; touch-action: none }
.handle:focus-visible > :first-child { outline: 2px solid var(--ring); outline-offset: 2px }

.flag {
  top: 0;
  display: flex;
  align-items: center;
  gap: 0.35rem;
  height: 1.7rem;
  padding-inline: 0.5rem 0.6rem;
  border-radius: 0.3rem;
  background: var(--event);
  color: var(--card);
  font-size: 0.8rem;
  font-variant-numeric: tabular-nums;
  white-space: nowrap;
}

.pin {
  bottom: 0;
  left: 1px;
  width: 1rem;
  height: 1rem;
  translate: -50% 50%;
  border: 3px solid var(--event);
  border-radius: 50%;
  background: var(--card);
}

.stretcher {
  left: 1px;
  display: grid;
  place-items: center;
  width: 1.4rem;
  height: 1.4rem;
  translate: -50%;
  border: 1.5px solid var(--event);
  border-radius: 50%;
  background: var(--card);
  color: var(--event);
  font-size: 0.75rem;
}

/* These are small, so they take a press from a little way off. */
.pin::after, .stretcher::after { content: ""; position: absolute; inset: -0.55rem }

.handle:is(:hover, .held) > span { box-shadow: 0 0 0 4px color-mix(in srgb, var(--event) 25%, transparent) }
