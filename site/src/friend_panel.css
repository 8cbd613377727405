/* The answer begins where the timeline's words do, in the panel above it. */
section { display: grid; grid-template-columns: 17.5rem minmax(0, 1fr); column-gap: 3.75rem; align-items: center; padding: 1.1rem var(--gutter, 1.25rem) 1.35rem }
h2 { margin: 0; font-size: 1.2rem }
.ask { display: grid; gap: 0.6rem; align-self: start }
.entry { display: grid; grid-template-columns: minmax(0, 1fr) 4.5rem; gap: 0.5rem; align-items: center }
input { width: 100%; min-width: 0; text-align: center }

p, ul { margin: 0 }
ul { display: grid; gap: 0.35rem; padding: 0; list-style: none }
li { display: flex; gap: 0.5rem; margin: 0 }
li :global(svg) { flex: none; margin-top: 0.2em; color: var(--muted-foreground) }
.secrets { font-weight: 700 }
.secrets, .secrets :global(svg) { color: var(--avoid) }

@media (width < 52rem) {
  section { grid-template-columns: minmax(0, 1fr) }
  p, ul { margin-top: 0.75rem }
}

/* On a cramped screen (style.css), the field goes under its label. */
@media (width < 21rem) {
  .entry { grid-template-columns: minmax(0, 1fr) }
}
