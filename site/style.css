@import "stet/look";

@palette { color: #4b3fb5; gray: warm }

:root {
  --font-size: 15px;
  --font-heading: "Iowan Old Style", Charter, "Bitstream Charter", Cambria, Georgia, serif;
  --font-code: ui-monospace, Menlo, Consolas, monospace;
  scroll-padding-block: 1rem 7rem;
  --paper: light-dark(#f8f5ef, #171513);
}

html, body { background: var(--paper) }
h1 { font-size: 2rem; letter-spacing: -0.015em }
h2 { font: 600 1.25rem var(--font-heading) }
h1:focus { outline: none }
h1, h2, h3, p { margin: 0 }

.panel {
  padding: 1.25rem;
  border: 1px solid var(--border);
  border-radius: 0.9rem;
  background: var(--card);
  box-shadow: 0 1px 2px #0000000a, 0 8px 24px -16px #0000002e;
}

.panel.dropping { outline: 2px dashed var(--primary) }

/* Each outcome keeps its colors wherever it's shown. */
.added { --ink: var(--success); --wash: var(--success-soft) }
.updated { --ink: light-dark(#1a5bb8, #8fbcff); --wash: light-dark(#e6f0ff, #182a45) }
.unchanged { --ink: var(--muted-foreground); --wash: var(--secondary) }
.rejected { --ink: var(--destructive); --wash: var(--destructive-soft) }

/* On a phone the bar of buttons takes several lines, and mustn't cover what's scrolled to. */
@media (max-width: 52rem) {
  :root { scroll-padding-block-end: 12rem }
}

/* Toasts stay clear of the bar of buttons. */
.toasts { --toasts-inset: auto 1rem 6rem auto }

/* On a phone a table's row is a card, and its list of changes needs the card's whole width. */
td:has(.changes) { grid-column: 1 / -1 }
