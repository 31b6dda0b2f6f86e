.stepper {
  display: grid;
  grid-template-columns: auto minmax(0, 1fr) auto;
  gap: 0.4rem;
  align-content: start;
  align-items: center;
  padding: 0.75rem;
  border-radius: var(--radius);
  background: var(--goods-tint);
}

.stepper label { display: flex; grid-column: 1 / -1; gap: 0.4rem; align-items: center; color: var(--goods-text) }
.stepper button { width: 2.75rem; height: 2.75rem; background: var(--card) }
.stepper input { height: 2.75rem; font-size: 1.2rem; font-weight: 700; text-align: center }
.stepper :global(.field-error) { grid-column: 1 / -1; order: 1 }
.verdict p { display: flex; gap: 0.5rem; align-items: center }

@media (max-width: 30rem) {
  .field-pair { grid-template-columns: minmax(0, 1fr); gap: 0.5rem }
}
