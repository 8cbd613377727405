.name { font-weight: 600 }
.name.absent { color: var(--muted-foreground); font-weight: 400 }
.name.sought { color: var(--seek); font-weight: 800 }
.name.avoided { color: var(--avoid); text-decoration: line-through }
.count { margin-inline-start: 0.2rem; color: var(--muted-foreground); font-size: min(0.75rem, 12px) }

/* The tree's rows don't grow with large text, so a button that did would cover the next row's. */
button {
  width: min(1.6rem, 26px);
  height: min(1.6rem, 26px);
  min-height: 0;
  padding: 0;
  border: 0;
  border-radius: 50%;
  color: var(--muted-foreground);
  background: none;
  box-shadow: none;
}

.seek:hover { color: var(--seek); background: var(--seek-fill) }
.avoid:hover { color: var(--avoid); background: var(--avoid-fill) }
.seek[aria-pressed=true] { color: var(--panel); background: var(--seek) }
.avoid[aria-pressed=true] { color: var(--panel); background: var(--avoid) }

/* These buttons are the point of the tree, so they don't wait for the pointer. */
.theme-tree :global(.tree-buttons) { display: flex; visibility: visible }
