form { display: grid; gap: 0.35rem }
.entry { display: grid; grid-template-columns: minmax(0, 1fr) 3.6rem auto; gap: 0.5rem; align-items: center }
.entry input { width: 100%; min-width: 0; text-align: center }

/* On a cramped screen (style.css), the slider has a line to itself. */
@media (width < 21rem) {
  .entry { grid-template-columns: 3.6rem minmax(0, 1fr) }
  .entry [type=range] { grid-column: 1 / -1 }
}
