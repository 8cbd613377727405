.finder { display: grid; grid-template-columns: 17.5rem minmax(0, 1fr); gap: 1.25rem; align-items: start }

aside { position: sticky; top: 4.5rem; max-height: calc(100dvh - 5.5rem); padding: 0.75rem 0.5rem; overflow: auto }
aside h2 { margin: 0 0.5rem; font-size: 1.1rem }
aside p { margin: 0.1rem 0.5rem 0.5rem; color: var(--muted-foreground); font-size: 0.8rem }
.unfold { display: none }

.results { display: grid; grid-template-columns: minmax(0, 1fr); gap: 1rem; outline: none }
.results > header { display: flex; flex-wrap: wrap; align-items: center; gap: 0.5rem }
.results > header input { flex: 2 1 8rem; width: 0 }
.results > header select { width: auto }
.total { display: flex; flex: 5 0 min(16rem, 100%); align-items: baseline; gap: 0 0.75rem }
.total h2 { margin: 0; font-size: 1.4rem }
.near { margin: 1rem 0 0; font-size: 1.2rem }

@media (width < 52rem) {
  .finder { grid-template-columns: minmax(0, 1fr); gap: 0.75rem }
  aside { position: static; max-height: none; padding: 0.25rem }
  aside h2, aside:not(.open) .folded { display: none }
  .unfold { display: flex; justify-content: space-between; width: 100%; font-weight: 700 }
}

/* On a cramped screen (style.css), "Clear filters" may go under the total. */
@media (width < 21rem) {
  .total { flex-wrap: wrap }
}
