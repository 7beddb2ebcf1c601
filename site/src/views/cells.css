.name { display: flex; flex-wrap: wrap; gap: 0 0.5rem; align-items: center }
small { display: block; font-weight: 400; color: var(--muted-foreground) }
