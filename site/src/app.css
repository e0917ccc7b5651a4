.app { max-width: 82rem; margin: 0 auto; padding: 0 clamp(0.6rem, 2.5vw, 2rem) 4rem; }

.bar { display: flex; flex-wrap: wrap; align-items: center; gap: 0.25rem; padding: 0.8rem 0; }
.tools { display: flex; align-items: center; }

h1 {
  display: flex;
  align-items: center;
  gap: 0.5rem;
  margin-inline-end: auto;
  color: var(--good);
  font-family: var(--font-sans);
  font-size: 0.95rem;
  font-weight: 650;
}

main { display: grid; grid-template-columns: minmax(0, 1fr); gap: 1rem 1.25rem; scroll-margin-top: 5rem; outline: none; }

@media screen and (width >= 62rem) {
  main { grid-template-columns: minmax(0, 1fr) 21rem; }
  .heading, .steps { grid-column: 1 / -1; }
}

.heading { display: grid; grid-template-columns: minmax(0, 1fr); gap: 0.1rem; }

.title {
  min-height: 0;
  padding: 0.1rem 0;
  border: 0;
  border-bottom: 1px dashed transparent;
  border-radius: 0;
  background: none;
  box-shadow: none;
  font: 600 clamp(1.5rem, 4vw, 2.2rem) / 1.2 var(--font-heading);
  resize: none;
}

.title:hover, .title:placeholder-shown { border-color: var(--input); }

.step { display: grid; grid-template-columns: minmax(0, 1fr); align-content: start; gap: 1rem; padding: 0; }

.steps :global([role="tab"]) { font-size: 1rem; }
.dot { width: 0.45rem; height: 0.45rem; border-radius: 50%; background: var(--bad); }

.next { justify-self: end; }

@media (width < 40rem) {
  .steps { justify-content: space-between; gap: 0; }
  .steps :global([role="tab"]) { gap: 0.2rem; margin: 0; padding-inline: 0; font-size: 0.88rem; }
}

@media screen and (width < 28rem) {
  .steps { display: grid; grid-template-columns: repeat(3, 1fr); }
}

@media print { .bar, .heading, .steps, .next { display: none; } }
