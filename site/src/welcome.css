.welcome {
  display: grid;
  grid-template-columns: repeat(auto-fit, minmax(min(24rem, 100%), 1fr));
  gap: 1rem 2.5rem;
  align-items: center;
  margin-bottom: 1.25rem;
  padding: 1.1rem var(--gutter, clamp(0.9rem, 3vw, 2.25rem));
  background:
    radial-gradient(#ffffff1c 1.2px, transparent 1.6px) 0 0 / 8px 8px,
    linear-gradient(110deg, #3a22a8, #6a3fd9 55%, #d4509a);
}

h1 { margin: 0; color: #fff; font-size: clamp(1.7rem, 3.6vw, 2.75rem); line-height: 1.15 }

mark {
  display: block;
  width: fit-content;
  margin-top: 0.15em;
  padding: 0 0.25em 0.05em;
  border-radius: 4px;
  color: var(--black-ink);
  background: var(--highlight);
  rotate: -1.5deg;
}

hgroup p { max-width: 31rem; margin: 0.9rem 0 0; color: #fff; font-size: 1rem }
hgroup a { color: inherit; text-decoration: underline }

.demo { display: grid; gap: 0.3rem; padding: 0.7rem var(--gutter, 1rem) 0.9rem; box-shadow: 5px 5px 0 var(--black-ink); font-size: 0.875rem }
.demo p { margin: 0 }
label { display: grid; grid-template-columns: 9.1rem minmax(0, 1fr); gap: 0; align-items: center; color: var(--primary-text) }
label span { grid-area: 1 / 1; white-space: nowrap }

/* The thumb lines up with the edge of the seal. */
input { grid-area: 1 / 2; width: calc(100% + 0.5rem); max-width: none; margin: 0 }
.demo .compact { --names: 6rem; --row-height: 1.4rem; --parents: none; min-height: 7.6rem }

/* On a cramped screen (style.css), the slider goes under its label. */
@media (width < 21rem) {
  label { grid-template-columns: minmax(0, 1fr) }
  input { grid-area: auto; width: 100% }
}
