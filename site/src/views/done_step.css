.receipts { display: grid; gap: 0.75rem; margin: 0 }
.receipts strong { margin-inline-end: 0.75rem }
.count { padding: 0.3rem 0.8rem; border-radius: 0.5rem; font-weight: 600; color: var(--ink); background: var(--wash) }
.leavers { --ink: var(--warning); --wash: var(--warning-soft) }

.columns { --gap: 1.25rem; align-items: stretch }

.parcel { display: grid; grid-template-columns: auto 1fr; gap: 0.15rem 1rem; align-content: start }
.parcel .row { grid-column: 2; margin-top: 0.75rem }

.parcel > :global(svg) {
  grid-row: span 2;
  width: 3rem;
  height: 3rem;
  padding: 0.7rem;
  border-radius: 0.7rem;
  color: var(--ink);
  background: var(--wash);
}
