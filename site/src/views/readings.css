.readings { display: grid; gap: 1.1rem; margin: 0; padding: 0; list-style: none; }

li { display: grid; gap: 0.3rem; margin: 0; padding-inline-start: 0.9rem; border-inline-start: 3px solid var(--tone); }

.figure, .verdict { display: flex; flex-wrap: wrap; align-items: center; gap: 0.3rem 0.6rem; }
.figure strong { font: 600 1.1rem var(--font-heading); }
.figure select { width: auto; max-width: 100%; }

.verdict p { color: var(--tone); }
.aside .verdict p { color: var(--muted-foreground); }

q { color: var(--muted-foreground); font: italic 0.95rem var(--font-heading); overflow-wrap: anywhere; }
