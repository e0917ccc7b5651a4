.week { container-type: inline-size; display: grid; gap: 0.5rem; }
h3 small { margin-inline-start: 0.3rem; color: var(--muted-foreground); font: 0.85rem var(--font-sans); }

/* On a phone the days are a list, with each date beside its sessions. */
.day { display: grid; grid-template-columns: 5.2rem minmax(0, 1fr); align-content: start; gap: 0.3rem; padding: 0.4rem 0.25rem; border-top: 1px solid var(--border); font-size: 0.85rem; }
.closed { background: var(--desk); }
.late { border-top: 2px solid var(--bad); background: color-mix(in oklab, var(--bad) 7%, var(--paper)); }

h4 { display: flex; flex-wrap: wrap; align-content: start; align-items: center; gap: 0.2rem; margin: 0; font: 600 0.82rem / 1.6 var(--font-sans); }
ul { display: grid; grid-template-columns: minmax(0, 1fr); gap: 0.25rem; margin: 0; padding: 0; list-style: none; }
li { margin: 0; }
.note { color: var(--muted-foreground); font-style: italic; }

.entry {
  padding: 0.2rem 0.3rem;
  border: 1px solid transparent;
  border-radius: 5px;
  background: color-mix(in oklab, var(--tint) 32%, var(--paper));
  font-variant-numeric: tabular-nums;
  line-height: 1.3;
  overflow-wrap: anywhere;
}

.entry small { display: block; color: inherit; font-size: 0.9em; }
.online { border: 1px dashed var(--tint); background: var(--paper); }

@container (width >= 44rem) {
  .days { display: grid; grid-template-columns: repeat(7, minmax(0, 1fr)); }
  .day { grid-template-columns: minmax(0, 1fr); padding-inline: 0.15rem; font-size: 0.75rem; }
  .entry strong { display: block; }
}
