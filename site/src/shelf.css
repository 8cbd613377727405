article { display: grid; grid-template-columns: 15rem minmax(0, 1fr) auto; overflow: hidden }
article .art { height: 100% }
.about, .controls { display: grid; gap: 0.5rem; align-content: center; padding: 0.9rem var(--gutter, 1.25rem) }
h2 { margin: 0; font-size: 1.2rem }
h2 a { color: inherit; text-decoration: none }
h2 a:hover { text-decoration: underline }
progress { width: 100% }
.place { margin: 0; font-size: 0.85rem }
.row { justify-content: center; margin-top: 1rem }
.new { color: var(--black-ink); background: var(--highlight); animation: pop 0.35s }

@keyframes pop { from { scale: 1.5; opacity: 0 } }

@media (width < 52rem) {
  article { grid-template-columns: minmax(0, 1fr); width: 100%; max-width: 28rem }
  .controls { padding-top: 0 }
}
