.parts { display: grid; gap: 1.2rem 2.5rem }
h3 { margin: 0 0 0.6rem; font-size: 0.75rem; letter-spacing: 0.06em; text-transform: uppercase; color: var(--muted-foreground) }
dl { display: grid; grid-template-columns: 7.5rem minmax(0, 44rem); gap: 0.5rem 0.8rem; margin: 0 }
dt { font-weight: 600; color: var(--foreground) }
dd { margin: 0 }
p { margin: 1rem 0 0; padding-top: 0.8rem; border-top: 1px solid var(--border); font-size: 0.85rem }

@media (width >= 100rem) {
  .parts { grid-template-columns: 3fr 2fr }
}

@media (width < 40rem) {
  dl { grid-template-columns: 1fr; gap: 0 }
  dd { margin-bottom: 0.6rem }
}
