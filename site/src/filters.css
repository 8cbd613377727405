.filters {
  display: grid;
  grid-template-columns: 3fr 3fr 2fr;
  gap: 0.6rem 1.25rem;
  padding: 0.75rem 1rem 0.9rem;
}

.caption { display: flex; align-items: baseline; justify-content: space-between }
output { font-size: 0.875rem; font-weight: 800; line-height: 1 }
input[type=range] { width: 100%; height: 2.2rem; margin: 0 }
.only-clear { grid-column: 1 / -1; justify-self: start }
.alert { margin: 0 }
.reach { grid-column: 1 / -1; max-width: none; margin: 0; color: var(--muted-foreground); font-size: 0.8rem }

@media (width < 62rem) {
  .filters { grid-template-columns: 1fr 1fr; gap: 0.4rem 0.6rem; padding: 0.6rem var(--gutter, 0.75rem) }
  .free { grid-column: 1 / -1; grid-template-columns: 10.5rem minmax(0, 1fr); gap: 0.75rem; align-items: center }
}

/* Half of a phone is too narrow for a chip with room to type beside it. */
@media (width < 35rem) {
  .filters { grid-template-columns: minmax(0, 1fr) }
}

/* On a cramped screen (style.css), the slider goes under its label. */
@media (width < 21rem) {
  .free { grid-template-columns: minmax(0, 1fr); gap: 0 }
}
