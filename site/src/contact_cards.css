address { display: grid; align-content: start; gap: 0.35rem; font-style: normal; overflow-wrap: anywhere }
p { display: flex; gap: 0.5rem; margin: 0; white-space: pre-line }
p :global(svg) { flex: none; margin-top: 0.2rem; color: var(--muted-foreground) }
