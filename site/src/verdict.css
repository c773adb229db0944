.verdict { display: grid; gap: 0.8rem; font-size: 0.85rem }

/* Each keeps its height, so that the bars below don't jump about during a drag. */
.pace { min-height: 6.7rem }
.held-back { min-height: 6.2rem }
.finding h2 { margin: 0 0 0.2rem; color: var(--trade, inherit); font-size: 1.45rem; line-height: 1.2 }
.held-back h2 { font-size: 0.95rem }
.finding p { margin: 0; line-height: 1.4 }

.holdups, .causes { display: grid; gap: 0.3rem }
.holdups { gap: 0 }
.holdups .key { margin-top: 0.2rem }

.holdup {
  display: grid;
  grid-template-columns: 4.4rem 1fr 4.2rem;
  align-items: center;
  gap: 0.4rem;
  min-height: 1.5rem;
  margin: 0 -0.4rem;
  padding: 0 0.4rem;
  border-radius: 4px;
  font-size: inherit;
  text-align: left;
}

.holdup:hover { background: var(--grid) }
.holdup[aria-pressed="true"] { box-shadow: inset 0 0 0 1.5px var(--trade) }

.floor-days { --fill: var(--ready) }
.bar > * { transition: width 0.15s }
.number { text-align: right; white-space: nowrap }

.causes .bar { height: 1.1rem; overflow: hidden; border-radius: 4px; background: var(--grid) }

.cause {
  display: grid;
  grid-template-columns: auto 1fr auto 2.1rem;
  align-items: center;
  gap: 0.5rem;
  line-height: 1.2;
}

.cause span small { display: block; font-size: 0.72rem }
small { color: var(--muted-foreground) }

.waste { margin: 0; padding-top: 0.4rem; border-top: 1px solid var(--border) }
