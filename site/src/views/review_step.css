.pile-panel { --gap: 1.25rem; margin: 0; padding: 0 }
.strangers { color: var(--warning); background: var(--warning-soft) }

/* With thousands of rows and of leavers, the Import button needs two lines on a phone. */
.import { height: auto; max-width: 100%; padding-block: 0.3rem; white-space: normal }
