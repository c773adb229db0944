.line-labels {
  --stem: 0.6rem;

  position: absolute;
  bottom: 100%;
  width: 100%;
  height: 1.125rem;
  pointer-events: none;
}

.stem { position: absolute; bottom: 0; width: 1px; height: var(--stem); overflow: visible; stroke: var(--trade) }

.line-label {
  position: absolute;
  bottom: var(--stem);
  transform: translate(1px, 4px) rotate(-55deg);
  transform-origin: left center;
  color: var(--trade);
  font-size: 0.75rem;
  font-weight: 700;
  line-height: 1;
}

.tip-labels { position: absolute; inset: 0; pointer-events: none }
.tip { position: absolute }
.tip svg { position: absolute; width: 1px; max-width: none; height: 1px; overflow: visible; fill: var(--trade); stroke: var(--trade) }

/* It's over the shading, and over any other name's stem. */
.tip-label {
  position: absolute;
  left: 10px;
  z-index: 1;
  padding: 0.1rem 0.25rem;
  border-radius: 3px;
  background: var(--card);
  transform: translateY(50%);
  color: var(--trade);
  font-size: 0.75rem;
  font-weight: 700;
  line-height: 1;
  white-space: nowrap;
}

.tip-label.leftward { right: 10px; left: auto }

/* A phone has no margin beside the plot for the last name to lean into. */
@media (width < 40rem) {
  .line-label { transform: translateY(4px) rotate(-90deg) }
}
