.lab { display: grid; grid-template-columns: repeat(auto-fit, minmax(min(21rem, 100%), 1fr)); align-items: start; gap: 1.25rem 2.5rem; }
.week { display: grid; gap: 0.4rem; }

.closures { margin: 0; padding: 0; list-style: none; outline: none; }
.closures:empty { position: absolute; }
.closures li { display: flex; align-items: center; justify-content: space-between; margin: 0; border-bottom: 1px solid var(--border); }

form { display: grid; grid-template-columns: repeat(2, minmax(0, 1fr)); gap: 0.6rem; }
form input { width: 100%; min-width: 0; }
form button, .refusal { grid-column: 1 / -1; justify-self: start; }
