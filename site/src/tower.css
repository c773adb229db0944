.tower {
  --gutter: 1.3rem;
  --wall: light-dark(#5c5750, #8d877e);

  grid-area: tower;
  position: relative;
  display: flex;
  flex-direction: column-reverse;
  border-bottom: 2px solid var(--foreground);
}

.storey { display: flex; flex: 1 1 0; min-height: 0; transition: opacity 0.15s }
.storey.outside { opacity: 0.35 }

.floor-number {
  align-self: center;
  width: var(--gutter);
  padding-right: 0.35rem;
  color: var(--muted-foreground);
  font-size: 0.7rem;
  text-align: right;
}

.rooms {
  --partitions: linear-gradient(to right, transparent calc(100% - 1px), var(--wall) 0) 1px 0 / 25% 100%;

  display: flex;
  flex: 1;
  align-items: center;
  justify-content: center;
  gap: 0.25rem;
  overflow: hidden;
  border: solid var(--wall);
  border-width: 3px 2px 0;
  background: var(--partitions), var(--fill);
  font-size: 0.72rem;
  font-weight: 700;
  line-height: 1;
}

.rooms[data-cause="working"] { background: var(--trade); color: var(--card) }

.rooms.unbuilt { border: dashed var(--border); border-width: 1px 1px 0; background: none }

.rooms.done {
  background: var(--partitions), linear-gradient(115deg, #35546b 35%, #6790ab 50%, #35546b 65%);
}

.crane {
  position: absolute;
  left: var(--gutter);
  width: calc(100% - var(--gutter));
  fill: none;
  stroke: light-dark(#c47c00, #e9a612);
  stroke-linejoin: round;
  stroke-width: 1.4;
  transition: bottom 0.2s;
}

.crane rect { fill: var(--wall); stroke: none }
.load { stroke: var(--wall); stroke-width: 0.8 }

/* A phone's tower has room for the longest name, but not for the hat beside it. */
@media (width < 40rem) {
  .rooms :global(svg) { display: none }
}
