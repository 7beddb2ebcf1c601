.sum { --space: 2.25rem; display: grid; grid-template-columns: 4.4fr 1fr; gap: var(--space) }

.terms {
  display: grid;
  grid-template-columns: repeat(4, minmax(0, 1fr));
  gap: var(--space);
  overflow: visible;
  border: 0;
  box-shadow: none;
}

.terms :global([role="tab"]) { position: relative; height: auto; margin: 0; padding: 0; border: 0; box-shadow: none }

.term {
  display: grid;
  width: 100%;
  padding: 0.55rem 0.9rem;
  border: 2px solid transparent;
  border-radius: 0.7rem;
  text-align: start;
  color: var(--ink);
  background: var(--wash);
}

.term strong { font: 600 2.1rem / 1.1 var(--font-heading) }
.terms :global([aria-selected="true"]) .term { border-color: var(--ink) }
.total { position: relative; color: var(--foreground); font-size: 0.93rem }

.terms :global([role="tab"] + [role="tab"])::before, .total::before {
  content: "+" / "";
  position: absolute;
  inset: 0 100% 0 auto;
  display: grid;
  place-items: center;
  width: var(--space);
  font-size: 1.5rem;
  color: var(--muted-foreground);
}

.total::before { content: "=" }

.tiles { display: grid; grid-template-columns: repeat(auto-fill, minmax(2.1rem, 1fr)); gap: 4px }

.tile {
  border: 2px solid transparent;
  border-bottom-color: var(--ink);
  border-radius: 5px;
  font: 0.72rem / 1.5rem var(--font-code);
  text-align: center;
  color: var(--ink);
  background: var(--wash);
  transition: background 0.6s, color 0.6s, border-color 0.6s;
}

.tile.ready { border: 2px dashed var(--success); color: var(--success); background: none }

.bar { display: flex; gap: 3px; height: 0.8rem }
.bar span { min-width: 4px; border-radius: 3px; background: var(--ink) }

@media (max-width: 52rem) {
  .sum { --space: 0.9rem; grid-template-columns: minmax(0, 1fr); gap: 0 }
  .term { padding-inline: 0; font-size: 0.72rem; text-align: center }
  .term strong { font-size: 1.4rem }
  .total { --space: 1.8rem; display: block; width: auto; justify-self: center; padding-bottom: 0 }
  .tiles { grid-template-columns: repeat(auto-fill, minmax(1.7rem, 1fr)) }
}
