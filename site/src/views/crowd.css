figure { display: grid; gap: 0.75rem; margin: 0; }
svg { width: 100%; height: auto; }

path { fill: none; stroke: var(--tint); stroke-width: 0.74; stroke-linecap: round; transition: opacity 0.15s; }
.dim { opacity: 0.18; }

.needed { --tint: var(--good); }
.spare { --tint: color-mix(in oklab, var(--good) 38%, var(--paper)); }
.several { --tint: light-dark(#57524c, #a8a29a); }

figcaption { display: flex; flex-wrap: wrap; gap: 0.25rem 1rem; margin: 0; color: inherit; font-size: 0.82rem; }
.key { display: inline-flex; align-items: center; gap: 0.35rem; }
