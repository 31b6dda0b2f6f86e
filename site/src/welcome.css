.welcome {
  display: grid;
  gap: 1.5rem 4rem;
  align-content: center;
  align-items: center;
  max-width: 66rem;
  min-height: 100dvh;
  margin-inline: auto;
  padding: 1.5rem;
}

@media (min-width: 52rem) {
  .welcome { grid-template-columns: minmax(0, 1fr) 23rem }
}

h1 { font-size: clamp(1.75rem, 4vw, 3rem); line-height: 1.1 }
p { color: var(--muted-foreground); font-size: 1.1rem }

/* A low sun, over a red dirt road. */
.outback {
  padding: 16% 9% 6%;
  border-radius: 1rem;
  background:
    linear-gradient(transparent 76%, #d07a48 76% 82%, #b95c2e 82%),
    radial-gradient(circle at 80% 28%, #fff6dc 0 9%, transparent 9.3%),
    linear-gradient(#f6c584, #fde9c9);
}
