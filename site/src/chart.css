.chart {
  display: grid;
  grid-template:
    "tower  plot    floors" clamp(19rem, 100vh - 27rem, 36rem)
    "label  numbers ." auto
    "play   days    date" auto
    / 7.5rem minmax(0, 1fr) 5.5rem;
  column-gap: 0.75rem;
  margin: 3.1rem 0 0.5rem;
  user-select: none;
}

.chart-heading { display: flex; flex-wrap: wrap; justify-content: space-between; gap: 0.25rem 1rem }
.chart-heading small { color: var(--muted-foreground); font-size: 0.78rem }

.week-numbers { grid-area: numbers; display: flex; color: var(--muted-foreground); font-size: 0.7rem }
.week-numbers span { flex: 1 1 0; min-width: 0; display: flex; justify-content: center }
