.scope { display: flex; flex-wrap: wrap; align-items: center; gap: 0.25rem 1.25rem; font-size: 0.85rem }

.span-slider {
  display: grid;
  flex: 1 1 14rem;
  grid-template-columns: 6rem 1fr;
  align-items: center;
}

.span-slider b { font-variant-numeric: tabular-nums; white-space: nowrap }
.span-slider b::first-letter { text-transform: uppercase }
