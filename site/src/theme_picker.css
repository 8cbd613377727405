/* The field and its chips are drawn by MultiSelect. */
.field :global(.multi-select input) { flex: 1 1 2rem; width: 2rem; min-width: 2rem }
.picker-seek :global(.chip) { color: var(--seek); background: var(--seek-fill) }
.picker-avoid :global(.chip) { color: var(--avoid); background: var(--avoid-fill) }
.picker-warn :global(.chip) { color: var(--warn); background: var(--warn-fill) }

/* The reminder that what she typed isn't on. */
p { max-width: none; margin: 0; color: var(--avoid); font-size: 0.8rem; font-weight: 600; overflow-wrap: anywhere }

/* The line comes and goes with the focus, which moves halfway through a click. So its room is made
   as she types, and nothing shifts under the pointer. */
p:empty::before { content: attr(data-room-for); visibility: hidden }

/* An empty field needs no room, so this takes back the field's gap. */
p[data-room-for=""] { margin-top: -0.3rem }
