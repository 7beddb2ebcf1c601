.fix {
  height: auto;
  border-color: color-mix(in srgb, var(--primary) 30%, transparent);
  border-radius: 1rem;
  white-space: normal;
  color: var(--primary-text);
  background: var(--selected);
}

.fix:hover { border-color: var(--primary) }
