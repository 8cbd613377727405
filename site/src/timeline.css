.timeline { --names: 10.5rem; --numbers: 3.6rem; position: relative }
ol { margin: 0; padding: 0.3rem 0; list-style: none }

li {
  display: grid;
  grid-template-columns: var(--names) var(--numbers) 1fr;
  align-items: center;
  min-height: var(--row-height, 2.6rem);
  margin: 0;
}

.theme { display: grid; line-height: 1.2 }
small { display: var(--parents, block) }
small, .from { color: var(--muted-foreground); font-size: 0.75rem }
.from { padding-right: 0.6rem; text-align: right; white-space: nowrap }
.track { position: relative; height: 0.95rem }

.bar {
  position: absolute;
  height: 100%;
  border-radius: 1rem 0 0 1rem;
  background: #7a5cf5;
  animation: appear 0.3s;
}

li:nth-child(4n + 2) .bar { background: #1fb58a }
li:nth-child(4n + 3) .bar { background: #ffb020 }
li:nth-child(4n + 4) .bar { background: #f2566f }

.run {
  position: absolute;
  inset: 0 0 0 calc(var(--names) + var(--numbers));
  display: flex;
  justify-content: end;
  overflow: hidden;
  border-radius: 8px;
  outline: 2px solid var(--ink);
}

.seal {
  container-type: inline-size;
  display: grid;
  place-items: center;
  max-width: none;
  margin: 0;
  background: repeating-linear-gradient(-45deg, var(--black-ink) 0 9px, #332b4c 9px 18px);
}

.seal span {
  max-width: 90%;
  padding: 0.25rem 0.5rem;
  border-radius: 4px;
  color: var(--black-ink);
  background: var(--highlight);
  font-size: 0.8rem;
  font-weight: 800;
  text-align: center;
  rotate: -4deg;
}

.seal :global(svg) { display: inline; margin-right: 0.35em }

@container (width < 5.5rem) {
  .seal span { font-size: 0 }
  .seal :global(svg) { margin: 0; font-size: 0.9rem }
}

@container (width < 2.5rem) { .seal span { opacity: 0 } }
@media (width < 36rem) { .timeline { --names: 7.5rem; font-size: 0.875rem } }
@keyframes appear { from { opacity: 0 } }

/* On a cramped screen (style.css), each bar goes under its name, and the seal under them all. */
@media (width < 21rem) {
  li { grid-template-columns: minmax(0, 1fr) auto; margin-bottom: 0.4rem }
  .track { grid-column: 1 / -1; height: 0.5rem }
  .run { position: static; min-height: 3rem }
  .seal { padding-block: 0.5rem }
}
