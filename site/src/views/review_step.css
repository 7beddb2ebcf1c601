.pile-panel { --gap: 1.25rem; margin: 0; padding: 0 }
