.welcome {
  display: grid;
  grid-template-columns: minmax(0, 2fr) minmax(0, 3fr);
  gap: 2rem 3.5rem;
  align-items: center;
  padding-block: 2rem;
}

h1 { font-size: clamp(2.2rem, 4.4vw, 3.4rem); line-height: 1.05 }
h1 em { color: var(--primary-text) }

.pitch { display: grid; gap: 1.25rem }
.pitch p { font-size: 1.08rem; color: var(--muted-foreground) }
.pitch ul { display: grid; gap: 0.65rem; margin: 0; padding: 0 }
.pitch li { display: flex; gap: 0.7rem; align-items: center }
.pitch li :global(svg) { color: var(--primary-text) }

textarea {
  field-sizing: fixed;
  width: 100%;
  height: 22rem;
  max-height: none;
  padding: 0.3rem 0.75rem;
  font: 0.8rem / 1.7rem var(--font-code);
  background: linear-gradient(transparent calc(1.7rem - 1px), var(--border) 0) 0 0.3rem / 100% 1.7rem local;
}

@media (max-width: 52rem) {
  .welcome { grid-template-columns: minmax(0, 1fr); padding-block: 0 }
  textarea { height: 11rem }
}
