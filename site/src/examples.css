.two-lines { display: grid; padding-block: 0.15rem; line-height: 1.3 }
small { color: var(--muted-foreground) }
