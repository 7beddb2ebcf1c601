.directory { width: 66rem; max-width: calc(100vw - 1.5rem); height: calc(100dvh - 3rem) }
