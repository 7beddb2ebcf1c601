.reject {
  display: grid;
  grid-template-columns: 3rem minmax(0, 2fr) minmax(0, 3fr);
  gap: 0.75rem 1.25rem;
  align-items: start;
  padding: 0.9rem 1.25rem;
  border-top: 1px solid var(--border);
}

.number {
  display: grid;
  padding-block: 0.25rem;
  border-radius: 0.5rem;
  font-size: 0.7rem;
  line-height: 1.25;
  text-align: center;
  color: var(--destructive);
  background: var(--destructive-soft);
}

.reject, .number { transition: background 0.4s, color 0.4s }
.ready { background: var(--success-soft) }
.ready .number { color: var(--card); background: var(--success) }
.ready .reason { color: var(--muted-foreground); text-decoration: line-through }

.number strong { font-size: 1rem }
.story { display: grid; gap: 0.25rem; justify-items: start; overflow-wrap: anywhere }
.reject:focus { outline: 2px solid var(--ring); outline-offset: -2px }
.ready:focus { outline: none }
.chain, .root { height: auto; white-space: normal }
h3 { font: 600 1rem var(--font-sans) }

@media (max-width: 52rem) {
  .reject { grid-template-columns: 3rem minmax(0, 1fr) }
}
