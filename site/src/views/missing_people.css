h2:focus { outline: none }
h2 .badge { font-family: var(--font-sans); vertical-align: 0.1em }
.to-missing { color: var(--warning); background: var(--warning-soft) }
