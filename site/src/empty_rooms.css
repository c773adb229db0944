.length {
  --fill: var(--ready);

  display: grid;
  grid-template-columns: var(--number-width, 1.75rem) clamp(1.5rem, 20vw, 20rem);
  align-items: center;
}

.length.roomy { --number-width: 4.5rem }
.length small { color: var(--muted-foreground) }

/* Its numbers are drawn as names, dates and bars, which read best from the left. */
.waits :global(th), .waits :global(td) { text-align: left }
.waits :global(th button) { flex-direction: row; justify-content: flex-start }
.waits { margin-bottom: 0.75rem; --row-background: var(--card) }

.link { white-space: nowrap }

@media (width < 40rem) {
  .waits :global(th), .waits :global(td) { padding-inline: 0.3rem; font-size: 0.78rem; white-space: normal }
  .waits :global(th button) { white-space: normal }
  .length { display: block }
  .length .bar { display: none }
}
