.name { font-weight: 600 }
.name.absent { color: var(--muted-foreground); font-weight: 400 }
.name.sought { color: var(--seek); font-weight: 800 }
.name.avoided { color: var(--avoid); text-decoration: line-through }
.count { margin-inline-start: 0.2rem; color: var(--muted-foreground); font-size: 0.75rem }

button {
  width: 1.6rem;
  height: 1.6rem;
  min-height: 0;
  padding: 0;
  border: 0;
  border-radius: 50%;
  color: var(--muted-foreground);
  background: none;
  box-shadow: none;
}

.seek:hover { color: var(--seek); background: var(--seek-fill) }
.avoid:hover { color: var(--avoid); background: var(--avoid-fill) }
.seek[aria-pressed=true] { color: var(--panel); background: var(--seek) }
.avoid[aria-pressed=true] { color: var(--panel); background: var(--avoid) }

/* These buttons are the point of the tree, so they don't wait for the pointer. */
.theme-tree :global(.tree-buttons) { display: flex; visibility: visible }
