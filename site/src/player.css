.play { grid-area: play }

/* It juts out by half a thumb on each side, so that the thumb's middle lines up with the cursor.
   It reaches as far across the chart as the count does. */
input { grid-area: days; width: calc(100% * var(--reach) + 12px); max-width: none; margin: 0 -6px; align-self: center }

/* A year goes on a second line, which the date's row always has room for. */
.date { grid-area: date; align-self: center; font-size: 0.85rem; line-height: 1 }
