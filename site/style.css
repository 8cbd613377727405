@import "stet/look";

@palette { color: #5b3fd9 }

:root {
  --radius: 10px;
  --paper: light-dark(#faf6ee, #17151c);
  --panel: light-dark(#fff, #221f2a);
  --black-ink: #221c33; /* It stays dark in dark mode, as words on a highlight have to. */
  --ink: light-dark(var(--black-ink), #4b455c);
  --highlight: #ffd23f;
  --seek: light-dark(#0b6b46, #7fe0b5);
  --seek-fill: light-dark(#d5f5e4, #143a2c);
  --avoid: light-dark(#b3261e, #ffa79f);
  --avoid-fill: light-dark(#fde2df, #48201e);
  --warn: light-dark(#7a4a00, #ffd37a);
  --warn-fill: light-dark(#ffedbf, #40310f);
}

body { background: var(--paper) }
h1, h2, h3 { font-weight: 800; letter-spacing: -0.02em }

.shell > header {
  padding-inline: var(--gutter, max(clamp(1rem, 3vw, 2rem), 50% - 40rem));
  border-bottom: 2px solid var(--ink);
  background: var(--panel);
}

.shell > main { width: 100%; max-width: 84rem; margin-inline: auto; padding: 1.5rem var(--gutter, clamp(1rem, 3vw, 2rem)) 4rem }
.shell > main > .alert { margin-bottom: 1rem }
.brand { font-weight: 800; letter-spacing: -0.02em }

/* A box with an inked edge, like a panel in a comic. */
.panel { background: var(--panel); border: 2px solid var(--ink); border-radius: 14px }

.tags { display: flex; flex-wrap: wrap; gap: 0.3rem; margin: 0; padding: 0; list-style: none }

.tag {
  display: inline-flex;
  align-items: center;
  gap: 0.3em;
  margin: 0;
  padding: 0.1rem 0.55rem;
  border-radius: 1rem;
  background: color-mix(in srgb, var(--foreground) 8%, transparent);
  font-size: 0.8rem;
  font-weight: 600;
}

.tag.seek { color: var(--seek); background: var(--seek-fill) }

/* A control with its label above it. */
.field { display: grid; gap: 0.3rem; align-content: start; min-width: 0 }
.bold-label { font-size: 0.875rem; font-weight: 700 }

/* A screen that's one column. */
.page { display: grid; grid-template-columns: minmax(0, 1fr); gap: 1.25rem; max-width: 66rem; margin-inline: auto }
.page h1 { margin: 0; font-size: clamp(1.6rem, 3vw, 2.2rem); line-height: 1.1 }
.page > hgroup p { max-width: 44rem; margin-top: 0.5rem; font-size: 1rem }

/* A cramped screen is one under 21rem wide, as a phone is with large text. Two things change there.

   Side padding stops growing with the text. A part writes its own as `var(--gutter, 1rem)`, which
   is 1rem everywhere else, since only a cramped screen sets --gutter.

   What was side by side is stacked or wraps. A part that needs that ends its styles with this same
   query, because a query can't take its width from a variable. The rules here are for Stet's look. */
@media (width < 21rem) {
  :root { --gutter: 12px }
  h1, h2, h3 { overflow-wrap: anywhere }
  button:where(:not(.link)), .button { max-width: 100%; padding-inline: var(--gutter); white-space: normal; text-wrap: balance }
  .empty, dialog, .toast { padding-inline: var(--gutter) }
  dialog { width: auto; max-width: none; margin-inline: var(--gutter) }
  .segmented, .toast { flex-wrap: wrap }
  .toast > span { flex-basis: 100% }
  .segmented > button { flex: 1 0 auto }
}
