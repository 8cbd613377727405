.cover {
  display: block;
  width: 100%;
  height: auto;
  background:
    radial-gradient(#ffffff1c 1px, transparent 1.4px) 0 0 / 6px 6px,
    linear-gradient(var(--zenith), var(--horizon) 80%);
}

.emblem { width: 72px; height: 72px; stroke-width: 1.6 }
.title { fill: none; stroke-linecap: round; stroke-linejoin: round }
