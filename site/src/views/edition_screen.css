.choices { --gap: 1.25rem }
.trim { display: flex; flex-wrap: wrap; gap: 0.5rem; align-items: start }
.trim > :global(:first-child) { flex: 1 1 16rem; max-width: none }

.sizes { display: flex; gap: 1rem; justify-content: space-between; margin: 0 }
.sizes dt { color: var(--muted-foreground); font-size: 0.8rem }
.sizes dd { margin: 0; font-size: 0.85rem; white-space: nowrap }
.sizes strong { font: 500 1.7rem var(--serif) }
footer { --gap: 0.4rem }
footer p { margin: 0 }
