.rows { margin: 0; padding: 0; font-size: 0.85rem }

.rows li {
  display: grid;
  align-items: center;
  gap: 0 0.75rem;
  min-height: 2.6rem;
  margin: 0;
  border-top: 1px solid var(--border);
  line-height: 1.3;
}

.crew { grid-template-columns: 4.2rem 2fr 3fr }
.record { grid-template-columns: 4.2rem 1fr }

@media (width < 40rem) {
  .crew { grid-template-columns: 4.2rem 1fr; padding: 0.4rem 0 }
  .summary { grid-column: 2 }
}
