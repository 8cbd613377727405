p { max-width: none; margin: 0; color: var(--avoid); font-size: 0.8rem; font-weight: 600; overflow-wrap: anywhere }

/* The line comes and goes with the focus, which moves halfway through a click. So its room is made
   as she types, and nothing shifts under the pointer. */
p:empty::before { content: attr(data-room-for); visibility: hidden }

/* An empty field needs no room, so this takes back the field's gap. */
p[data-room-for=""] { margin-top: -0.3rem }
