.mark { color: var(--ink); background: var(--wash) }
