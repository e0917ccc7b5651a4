aside { display: grid; grid-template-columns: minmax(0, 1fr); align-content: start; gap: 1rem; }

.figures { grid-template-columns: 1fr 1fr; gap: 0.9rem; border: 0; background: light-dark(#14453f, #16322e); color: #fff; }
.figures div { display: flex; flex-direction: column-reverse; justify-content: flex-end; }
dt { margin: 0; color: #b5d8d2; font-size: 0.82rem; font-weight: 400; }
dd { margin: 0; font: 600 2rem / 1.15 var(--font-heading); font-variant-numeric: lining-nums tabular-nums; }

.checks { outline: none; }

ul { display: grid; gap: 1rem; margin: 0; padding: 0; list-style: none; }
ul:empty { display: none; }

li { display: grid; grid-template-columns: auto minmax(0, 1fr); gap: 0.4rem 0.6rem; margin: 0; overflow-wrap: anywhere; }
li > :global(svg) { margin-top: 0.15rem; color: var(--tone); }
li q { grid-column: 2; color: var(--muted-foreground); font: italic 0.95rem var(--font-heading); }
li .row { gap: 0.3rem 0.75rem; grid-column: 2; }
li .link { font-size: 0.82rem; }

.verdict {
  position: sticky;
  bottom: 0.75rem;
  justify-self: center;
  border-radius: 2rem;
  background: var(--tone);
  box-shadow: 0 3px 14px rgb(0 0 0 / 25%);
  color: var(--paper);
}

@media (width >= 62rem) {
  .verdict { display: none; }
  aside { position: sticky; top: 1rem; align-self: start; max-height: calc(100dvh - 2rem); overflow-y: auto; }
}

@media print { aside, .verdict { display: none; } }
