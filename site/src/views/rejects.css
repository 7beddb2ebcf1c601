.cause { overflow: clip; padding: 0 }
header { display: flex; flex-wrap: wrap; gap: 0.2rem 1rem; align-items: baseline; padding: 0.85rem 1.25rem }
.badge { font-family: var(--font-sans); vertical-align: 0.1em }
.more { width: 100%; border-top: 1px solid var(--border); border-radius: 0 }

.all-clear { display: grid; gap: 0.4rem; justify-items: center; padding-block: 3rem }
.all-clear :global(svg) { width: 2.5rem; height: 2.5rem; color: var(--success) }
