nav { display: flex; gap: 0.5rem }
nav button { display: flex; gap: 0.5rem; align-items: center; color: var(--muted-foreground) }
nav button + button::before { content: ""; width: 1.75rem; border-top: 1px solid var(--input) }
nav button[aria-current="step"] { font-weight: 600; color: var(--foreground) }

.dot {
  display: grid;
  place-items: center;
  width: 1.65rem;
  height: 1.65rem;
  border: 1px solid var(--input);
  border-radius: 50%;
  font-size: 0.8rem;
}

.past .dot { border-color: transparent; color: var(--primary-text); background: var(--selected) }

[aria-current="step"] .dot {
  border-color: transparent;
  color: var(--primary-foreground);
  background: var(--primary);
}

hgroup { margin: 0 }

.actions {
  position: sticky;
  bottom: 0.75rem;
  z-index: 5;
  justify-content: end;
  padding: 0.7rem 0.9rem;
  background: var(--popover);
  box-shadow: 0 4px 24px light-dark(#00000026, #000000cc);
}

.actions :global(p) { flex: 1 1 8rem; text-align: end }

@media (max-width: 52rem) {
  nav { order: 1; width: 100%; justify-content: center }
  nav button:not([aria-current="step"]) .name { display: none }
  .actions :global(p) { font-size: 0.85rem; text-align: start }
}
