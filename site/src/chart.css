.chart {
  display: grid;
  grid-template:
    ".      key     key" 3.25rem
    "tower  plot    floors" clamp(19rem, 100vh - 27rem, 36rem)
    "label  numbers ." auto
    / 7.5rem minmax(0, 1fr) 5.5rem;
  column-gap: 0.75rem;
}

.key { grid-area: key; align-self: start }

.week-numbers { grid-area: numbers; display: flex; color: var(--muted-foreground); font-size: 0.7rem }
.week-numbers span { flex: 1 1 0; min-width: 0; display: flex; justify-content: center }
