.repair { display: grid; gap: 0.5rem }
.fields { display: grid; grid-template-columns: repeat(auto-fit, minmax(10.5rem, 1fr)); gap: 0.5rem }
.fields:not(:has(label)) { display: none }
.fields :global(input) { width: 100% }
label { gap: 0.15rem }
.header { font-size: 0.78rem; color: var(--muted-foreground) }
.tools { --gap: 0.4rem }
.tools .ghost { color: var(--muted-foreground) }
.prospect { font-size: 0.9rem; overflow-wrap: anywhere }
.prospect:not(:has(*)) { position: absolute }
.prospect:has(.danger) { width: 100% }

@media (max-width: 52rem) {
  .repair { grid-column: 1 / -1 }
}
