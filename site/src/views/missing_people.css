h2:focus { outline: none }
h2 .badge { font-family: var(--font-sans); vertical-align: 0.1em }
.to-missing { color: var(--warning); background: var(--warning-soft) }
.ticked { font-size: 0.9rem }

.absentee { white-space: normal; overflow-wrap: anywhere }
.absentee label { display: flex; gap: 0.75rem; align-items: center; cursor: pointer }
.absentee input { flex: none }

.moves {
  max-height: 12rem;
  margin: 0.35rem 0 0.15rem 0.45rem;
  padding-inline-start: 1.2rem;
  border-inline-start: 2px solid var(--border);
  overflow-y: auto;
  list-style: none;
  font-size: 0.9rem;
  font-weight: 400;
}

.moves li { margin: 0; padding-block: 0.1rem }
