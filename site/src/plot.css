.plot {
  grid-area: plot;
  position: relative;
  border-bottom: 2px solid var(--foreground);
  background:
    linear-gradient(to right, var(--grid) 1px, transparent 0) 0 0 / calc(100% / var(--weeks)) 100%,
    linear-gradient(to bottom, var(--grid) 1px, transparent 0) 0 0 / 100% calc(100% / var(--floors));
}

.spell {
  position: absolute;
  height: calc(100% / var(--floors) - 2px);
  background: var(--fill);
}

.spell[data-cause="working"] { background: color-mix(in srgb, var(--trade) 22%, var(--card)) }

.lines { position: absolute; inset: 0; width: 100%; height: 100%; overflow: visible }

.lines path {
  fill: none;
  stroke: var(--trade);
  stroke-linecap: round;
  vector-effect: non-scaling-stroke;
}

.climb { stroke-width: 3px }
.recorded { stroke-width: 1px; opacity: 0.55 }
.break { stroke-width: 1.5px; stroke-dasharray: 1 4 }

/* The brush's huge shadow fades all that's outside it, and the veil crops the shadow. */
.veil { position: absolute; inset: 0; overflow: hidden }

.brush {
  position: absolute;
  border: 1.5px solid var(--foreground);
  border-radius: 2px;
  box-shadow: 0 0 0 200vmax color-mix(in srgb, var(--card) 68%, transparent);
}

.future { position: absolute; inset: -2px -2px 0; background: var(--card); opacity: 0.88 }

.day-cursor {
  position: absolute;
  inset-block: 0;
  background: linear-gradient(var(--foreground) 0 0) center / 1.5px 100% no-repeat;
  opacity: 0.7;
}

.pointed {
  position: absolute;
  z-index: 1;
  height: calc(100% / var(--floors));
  outline: 2px solid var(--foreground);
  pointer-events: none;
}

.readout {
  position: absolute;
  bottom: calc(100% + 6px);
  left: calc(100% + 6px);
  width: min(13rem, 31vw);
  margin: 0;
  padding: 0.45rem 0.6rem;
  border-radius: 6px;
  background: var(--foreground);
  color: var(--card);
  font-size: 0.78rem;
  line-height: 1.35;
}

.readout.leftward { right: calc(100% + 6px); left: auto }
.readout b { display: block }

.spell, g { transition: opacity 0.15s }
.dim { opacity: 0.16 }

@media (width < 40rem) {
  .climb { stroke-width: 2px }
}
