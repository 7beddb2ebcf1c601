.pile-panel { --gap: 1.25rem; margin: 0; padding: 0 }
.strangers { color: var(--warning); background: var(--warning-soft) }
