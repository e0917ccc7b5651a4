.requirements { margin: 0; padding: 0; list-style: none; outline: none; }

li {
  display: grid;
  grid-template-columns: minmax(0, 1fr) minmax(10rem, 32%) auto;
  align-items: center;
  gap: 0.6rem 1.25rem;
  margin: 0;
  padding-block: 0.7rem;
  border-top: 1px solid var(--border);
}

.rule { display: grid; gap: 0.4rem; }
.name { display: flex; align-items: center; gap: 0.5rem; min-height: 1.4rem; }

.ages { display: grid; grid-template-columns: minmax(0, 20rem) 6rem; align-items: center; gap: 0.75rem; }

.cost { display: grid; gap: 0.2rem; font-variant-numeric: tabular-nums; }
.bar { display: flex; height: 0.55rem; overflow: hidden; border-radius: 3px; background: var(--muted); }
.bar span { background: var(--tint); transition: width 0.25s; }
.bar .shared { opacity: 0.4; }

@media (width < 40rem) {
  li { grid-template-columns: minmax(0, 1fr) auto; }
  .cost { grid-column: 1 / -1; order: 1; }
}
