.what-if { display: grid; gap: 0.6rem; font-size: 0.85rem }
.what-if p { margin: 0; color: var(--muted-foreground); line-height: 1.35 }

.crew-sliders {
  display: grid;
  grid-template-columns: 4.1rem 1fr 1.15fr;
  align-items: center;
  gap: 0.6rem;
  padding: 0.3rem 0;
  border-top: 1px solid var(--border);
}

label { gap: 0; color: var(--muted-foreground); font-size: 0.75rem; font-weight: 400; white-space: nowrap }
label.changed { color: var(--foreground); font-weight: 700 }
input { width: 100%; min-width: 0; height: 1.25rem; min-height: 0; margin: 0; accent-color: var(--trade) }

.outcomes { display: grid; gap: 0; margin: 0 }

.outcomes div {
  display: grid;
  grid-template-columns: 1fr auto 5.6rem;
  padding: 0.3rem 0;
  border-top: 1px solid var(--border);
}

.outcomes dd { margin: 0; font-variant-numeric: tabular-nums; text-align: right }
