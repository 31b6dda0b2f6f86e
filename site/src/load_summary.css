.figures { display: flex; flex-wrap: wrap; gap: 0.75rem 2.5rem }
dt { color: var(--muted-foreground); font-size: 0.85rem; font-weight: 400; text-transform: capitalize }
dd { margin: 0; font-size: 1.1rem; font-weight: 600 }
dd::first-letter { text-transform: uppercase }
