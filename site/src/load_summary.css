.figures { display: flex; flex-wrap: wrap; gap: 0.5rem clamp(1.25rem, 4vw, 2.5rem) }
dt { color: var(--muted-foreground); font-size: 0.85rem; font-weight: 400; text-transform: capitalize }
dd { margin: 0; font-weight: 600 }
dd::first-letter { text-transform: uppercase }
