.years { display: grid; grid-template-columns: auto minmax(0, 1fr) 2.7rem minmax(2.8rem, auto); gap: 0 0.6rem }

.year {
  display: grid;
  grid-column: 1 / -1;
  grid-template-columns: subgrid;
  align-items: center;
  gap: inherit;
  font-size: 0.85rem;
  font-weight: 400;
  font-variant-numeric: tabular-nums;
}

.year b { color: var(--primary-text); font-weight: 600; text-align: end }
.year small { text-align: end }
