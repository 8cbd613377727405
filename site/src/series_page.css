header { display: grid; grid-template-columns: 4fr 5fr; overflow: hidden }
header .banner { height: 100% }
.about { display: grid; gap: 0.9rem; align-content: center; padding: 1.25rem 1.75rem }
h2 { margin: 0; font-size: 1.2rem }
.more { margin-top: 0.75rem }
p { margin: 0 }
.blurb { font-size: 1.05rem }

dl { display: flex; gap: 2rem; margin: 0 }
dl > div { display: block }
dt { color: var(--muted-foreground); font-size: 0.8rem }
dd { margin: 0; font-size: 1.5rem; font-weight: 800; line-height: 1.2 }

.below { display: grid; grid-template-columns: 20rem minmax(0, 1fr); gap: 1.25rem; align-items: start }
section { display: grid; gap: 1rem; align-content: start; padding: 1.1rem var(--gutter, 1.25rem) 1.35rem }

@media (width < 52rem) {
  header, .below { grid-template-columns: minmax(0, 1fr) }
  .about { padding-inline: var(--gutter, 1.25rem) }
}

/* On a cramped screen (style.css), the three figures wrap. */
@media (width < 21rem) {
  dl { flex-wrap: wrap; gap: 0.5rem 1.25rem }
}
