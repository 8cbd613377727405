.reasons {
  display: grid;
  gap: 0.25rem;
  margin: 0;
  padding: 0.6rem 0 0;
  border-top: 1px dashed var(--input);
  font-size: 0.8125rem;
  line-height: 1.35;
}

.reasons:empty { display: none }
li, .warned { display: flex; gap: 0.4rem; margin: 0 }
:is(li, .warned) :global(svg) { flex: none; margin-top: 0.1em }
.found { color: var(--seek) }
.against { color: var(--avoid) }
.alike { color: var(--primary-text) }

.warned {
  width: fit-content;
  padding: 0.25rem 0.5rem;
  border-radius: 6px;
  color: var(--warn);
  background: var(--warn-fill);
  font-size: 0.8125rem;
  font-weight: 600;
  line-height: 1.35;
}

.flags { display: grid; gap: 0.25rem }

/* Its border, weight and bell set it apart even where colors can't be told. */
.coming { border: 2px solid; color: var(--avoid); background: var(--avoid-fill); font-size: 0.9rem; font-weight: 800 }

details { padding: 0.25rem var(--gutter, 1rem) }
summary { padding-block: 0.5rem; font-weight: 700 }
dl { display: block; margin: 0 }
dl > div { display: flex; flex-wrap: wrap; gap: 0 1rem; padding-block: 0.45rem; border-top: 1px solid var(--border) }
dt { flex: 0 0 16rem; color: var(--foreground); font-weight: 600 }
dd { margin: 0; color: var(--muted-foreground) }

/* On a cramped screen (style.css), each reason goes under its title. */
@media (width < 21rem) {
  dt { flex-basis: 100% }
}
