.cards {
  display: grid;
  grid-template-columns: repeat(auto-fill, minmax(min(16rem, 100%), 1fr));
  gap: 1.1rem;
  margin: 0;
  padding: 0;
  list-style: none;
}

.cards:empty { display: none }
.panel { position: relative; display: flex; flex-direction: column; margin: 0; overflow: hidden }
.body { display: flex; flex: 1; flex-direction: column; gap: 0.6rem; padding: 0.85rem var(--gutter, 0.95rem) 1rem }
h3 { margin: 0; font-size: 1.1rem; line-height: 1.25 }
p { margin: 0 }
.byline { color: var(--muted-foreground); font-size: 0.8rem }
.byline b { color: var(--primary-text) }
.blurb { font-size: 0.875rem; line-height: 1.45 }

.free {
  position: absolute;
  top: 0.6rem;
  left: 0.6rem;
  padding: 0.05rem 0.5rem;
  border: 2px solid var(--black-ink);
  border-radius: 6px;
  color: var(--black-ink);
  background: var(--highlight);
  font-size: 0.75rem;
  font-weight: 800;
}

.free.spent { background: #e6e2ec }

/* The title's link covers the whole card. */
h3 a { color: inherit; outline: none; text-decoration: none }
h3 a::after { content: ""; position: absolute; inset: 0; z-index: 1 }
.panel { isolation: isolate; transition: translate 0.12s, box-shadow 0.12s }
.panel:hover { translate: -2px -2px; box-shadow: 5px 5px 0 var(--ink) }
.panel:has(a:focus-visible) { outline: 3px solid var(--primary); outline-offset: 2px }

/* On a phone the cover is small and sits beside the title, so that two whole cards fit. Large text
   leaves no room for that. This reaches down to 20rem, and not the 21rem at which other parts stack,
   so that a phone of 320 pixels keeps the small covers at the usual size of text. */
@media (20rem <= width < 35rem) {
  .cards { gap: 0.75rem }
  .panel { display: grid; grid-template-columns: min(7.5rem, 120px) minmax(0, 1fr); gap: 0.4rem 0.75rem; padding: 0.7rem }
  .panel > .art { grid-row: span 2; border-radius: 8px }
  .body { display: contents }
  .body > :global(*) { grid-column: 1 / -1 }
  .body > :is(hgroup, .free) { grid-column: 2 }
  .free { position: static; place-self: start }
}
