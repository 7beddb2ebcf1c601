h2:focus { outline: none }
.changes { display: grid; gap: 0.3rem; margin: 0; padding: 0.25rem 0 }
.changes li { display: grid; grid-template-columns: 6.5rem 1fr }
.values { display: flex; flex-wrap: wrap; gap: 0.1rem 0.5rem; align-items: center }

del { color: var(--muted-foreground); background: none }
ins { padding-inline: 0.35rem; border-radius: 4px; font-weight: 600; text-decoration: none; color: var(--ink); background: var(--wash) }

@media (max-width: 52rem) {
  .changes li { grid-template-columns: 5.5rem 1fr }
}
