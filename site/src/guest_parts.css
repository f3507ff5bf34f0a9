.tag { display: flex; align-items: center; gap: 0.75rem; overflow-wrap: anywhere }
.tag h3, .tag p { margin: 0 }
.portrait { flex: none; width: 2.75rem; height: 2.75rem; font-size: 1.1rem }

.contact { display: grid; gap: 0.5rem; padding: 0 }
.contact li { display: flex; align-items: center; gap: 0.6rem; margin: 0; overflow-wrap: anywhere }
.contact :global(svg) { flex: none; color: var(--muted-foreground) }
