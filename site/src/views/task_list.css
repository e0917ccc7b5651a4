.tasks { container-type: inline-size; display: grid; gap: 0.4rem; outline: none; }
.tasks > button { justify-self: start; }

.tasks :global(li) { padding: 0; border: 0; background: var(--paper); }

.task {
  flex: 1;
  min-width: 0;
  display: grid;
  grid-template-columns: minmax(8rem, 1fr) 5.4rem minmax(0, 1.35fr) 10.5rem 1.75rem;
  align-items: center;
  gap: 0.4rem 0.6rem;
}

.headings { padding-inline-start: 2.1rem; color: var(--muted-foreground); font-size: 0.78rem; }

.name { display: flex; align-items: center; gap: 0.5rem; }
.name input { flex: 1; min-width: 0; }
.minutes { min-width: 0; text-align: end; }

@container (width < 42rem) {
  .headings { display: none; }
  .task { grid-template-columns: minmax(0, 1fr) 5.4rem 1.75rem; padding-block: 0.4rem; }
  .task .toggles, .task select { grid-column: 1 / -1; order: 1; }
}
