.run-ons { --gap: 0.6rem; padding: 0.9rem; border: 1px solid var(--border); border-radius: 0.6rem }
.asking { border-color: var(--warning); background: var(--warning-soft) }
.run-ons:focus { outline: none }
h3 { font: 600 1rem var(--font-sans) }
h4 { --gap: 0.4rem; margin: 0 0 0.25rem; font: 600 0.85rem var(--font-sans) }
p { font-size: 0.9rem }
ul { max-height: 16rem; margin: 0; padding: 0; overflow-y: auto; list-style: none }
li { margin: 0; padding-bottom: 0.5rem }
