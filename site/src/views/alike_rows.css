.alike { display: grid; gap: 0.35rem; justify-items: start; margin-top: 0.25rem }
p { max-height: 6rem; overflow-y: auto; font-size: 0.9rem; color: var(--muted-foreground) }
button { height: auto; min-height: 1.9rem; white-space: normal }
