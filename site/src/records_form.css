.records-form {
  --code-min-height: 13rem;
  --code-max-height: 20rem;

  display: grid;
  grid-template-columns: minmax(0, 1fr) 20.5rem;
  gap: 1rem 2rem;
  max-width: none;
}

.records-form > :global(.drop-zone) { display: grid; grid-template-columns: minmax(0, 1fr); gap: 0.75rem; align-content: start }
h2 { margin: 0; font-size: 1.1rem }
p, pre { margin: 0 }
aside { display: grid; gap: 0.5rem; align-content: start; color: var(--muted-foreground); font-size: 0.85rem }
pre { color: var(--foreground) }

@media (width < 48rem) {
  .records-form { grid-template-columns: minmax(0, 1fr) }
}
