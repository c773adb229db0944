.line-labels {
  --stem: 0.6rem;

  position: absolute;
  bottom: 100%;
  width: 100%;
  height: 1.125rem;
  pointer-events: none;
}

.stem { position: absolute; bottom: 0; width: 1px; height: var(--stem); overflow: visible; stroke: var(--trade) }

.line-label {
  position: absolute;
  bottom: var(--stem);
  transform: translate(1px, 4px) rotate(-55deg);
  transform-origin: left center;
  color: var(--trade);
  font-size: 0.75rem;
  font-weight: 700;
  line-height: 1;
}

/* A phone has no margin beside the plot for the last name to lean into. */
@media (width < 40rem) {
  .line-label { transform: translateY(4px) rotate(-90deg) }
}
