.chart-heading { display: flex; flex-wrap: wrap; justify-content: space-between; gap: 0.25rem 1rem }
.chart-heading small { color: var(--muted-foreground); font-size: 0.78rem }

.chart {
  /* A tall tower makes the chart taller, so that each floor has room for its number and its tag. */
  --least-height: calc(var(--floors) * 1rem);

  display: grid;
  grid-template:
    "tower    plot  floors" max(var(--least-height), clamp(20rem, 100vh - 26rem, 29rem))
    "captions weeks .     " 4.5rem
    "play     days  date  " 1.75rem
    / 7.5rem minmax(0, 1fr) 5.5rem;
  column-gap: 0.75rem;

  /* The crane and the lines' labels stand in the top margin. */
  margin: 3.8rem 0 0.6rem;
  user-select: none;
}

@media (width < 40rem) {
  .chart {
    grid-template:
      "tower    plot " max(var(--least-height), 21rem)
      "captions weeks" 4rem
      "date     days " 2rem
      "play     .    " auto
      / 5.4rem minmax(0, 1fr);
    column-gap: 0.4rem;
    margin: 4.3rem 0.3rem 0.6rem 0;
  }
}
