.page { max-width: 74rem; margin-inline: auto; padding: 0 clamp(1rem, 3vw, 2rem) 2rem }

main { display: grid; grid-template-columns: minmax(0, 1fr); gap: 1.25rem }

.top {
  display: flex;
  flex-wrap: wrap;
  gap: 0.75rem;
  align-items: center;
  justify-content: space-between;
  margin-bottom: 1.75rem;
  padding-block: 1rem;
  border-bottom: 1px solid var(--border);
}

.logo { display: flex; gap: 0.6rem; align-items: center; font: 600 1.2rem var(--font-heading) }

.logo :global(svg) {
  width: 2rem;
  height: 2rem;
  padding: 0.42rem;
  border-radius: 0.55rem;
  color: var(--primary-foreground);
  background: var(--primary);
}
