.halves { display: grid; grid-template-columns: minmax(0, 7fr) minmax(0, 5fr); gap: 1.25rem; align-items: start }
.stack { --gap: 1.5rem }

.column {
  display: grid;
  grid-template-columns: minmax(0, 1fr) auto minmax(8.5rem, 34%);
  gap: 0.75rem;
  align-items: center;
  padding-block: 0.5rem;
}

.column + .column { border-top: 1px solid var(--border) }
.column .badge { margin-inline-start: 0.5rem }
.column small { overflow: hidden; text-overflow: ellipsis; white-space: nowrap }
.column select { width: 100% }
.column > :global(svg) { color: var(--primary-text) }
.ignored > :global(svg) { visibility: hidden }
.ignored strong, .ignored select { font-weight: 400; color: var(--muted-foreground) }

small { display: block; color: var(--muted-foreground) }

fieldset { display: grid; grid-template-columns: 1fr 1fr; gap: 0.6rem; align-items: stretch }
legend { margin-bottom: 0.6rem }

.choice {
  display: flex;
  gap: 0.6rem;
  align-items: start;
  width: auto;
  padding: 0.75rem;
  border: 1px solid var(--border);
  border-radius: 0.6rem;
  cursor: pointer;
}

.choice:has(:checked) { border-color: var(--primary); background: var(--selected) }

@media (max-width: 52rem) {
  .halves { grid-template-columns: minmax(0, 1fr) }
}
