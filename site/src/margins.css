small, .count { color: var(--muted-foreground); font-size: 0.7rem; line-height: 1.2 }

.parts { display: flex; flex: 1 }
.parts span { background: var(--fill) }
.outside { opacity: 0.35 }

.floor-bars { grid-area: floors; position: relative; display: flex; flex-direction: column-reverse }
.caption { position: absolute; right: 0; bottom: 100% }
.floor-bar { display: flex; flex: 1 1 0; align-items: center; min-height: 0 }
.floor-bar .parts { height: 55% }
.floor-bar .count { width: 1.5rem; text-align: right }

.week-captions {
  grid-area: captions;
  display: grid;
  align-content: space-between;
  padding: 0.2rem 0 0.4rem;
  text-align: right;
}

.week-bars { grid-area: weeks; position: relative; display: flex; padding: 0.2rem 0 0.4rem }
.week-bar { display: flex; flex: 1 1 0; flex-direction: column; min-width: 0 }
.week-bar .parts { flex-direction: column-reverse; margin: 0 min(1px, 15%) }
.week-bar .count { display: flex; justify-content: center; height: 1rem }

@media (width < 40rem) {
  .floor-bars, .week-captions small + small { display: none }
}
