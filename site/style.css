@import "stet/look";

@palette { color: #17665f; gray: warm }

:root {
  --font-heading: "Iowan Old Style", Charter, Georgia, "Liberation Serif", serif;
  --radius: 8px;
  --desk: light-dark(#f6f3ec, #151412);
  --paper: light-dark(#fff, #1f1e1b);
  --bad: light-dark(#b3261e, #ff968c);
  --wary: light-dark(#8a5a00, #f0c060);
  --good: light-dark(#17665f, #6fd0c4);
}

html, body { background: var(--desk); }

h1, h2, h3, p, dl { margin: 0; }
h2 { font: 600 1.35rem / 1.3 var(--font-heading); }
h3 { font: 600 1.1rem / 1.3 var(--font-heading); }

input:invalid { border-color: var(--bad); }

@media print { html, body { background: none; } }

/* A sheet of paper on the desk. Each part of a step is one. */
.panel {
  display: grid;
  grid-template-columns: minmax(0, 1fr);
  align-content: start;
  gap: 1rem;
  padding: clamp(0.9rem, 2.5vw, 1.4rem);
  background: var(--paper);
  border: 1px solid var(--border);
  border-radius: 12px;
}

.panel > header {
  display: flex;
  flex-wrap: wrap;
  align-items: center;
  justify-content: space-between;
  gap: 0.5rem 1rem;
}

/* The sentence that answers a panel's question. */
.answer strong { color: var(--good); font: 600 1.35rem var(--font-heading); }

.fields {
  display: grid;
  grid-template-columns: repeat(auto-fit, minmax(12rem, 1fr));
  align-items: start;
  gap: 1rem;
}

/* A small field that stands in a line of words. */
label.inline { display: inline-flex; align-items: center; gap: 0.5rem; font-weight: 400; }
input.short { width: 4.75rem; }

/* A checkbox that's drawn as a pill. */
.toggles { display: flex; flex-wrap: wrap; gap: 0.3rem; }

label.toggle {
  position: relative;
  display: block;
  max-width: 100%;
  padding: 0.2rem 0.65rem;
  overflow: hidden;
  border: 1px dashed var(--input);
  border-radius: 1rem;
  color: var(--muted-foreground);
  font-size: 0.82rem;
  font-weight: 500;
  text-decoration: line-through;
  text-overflow: ellipsis;
  white-space: nowrap;
}

label.toggle input { position: absolute; inset: 0; width: 100%; height: 100%; margin: 0; opacity: 0; cursor: pointer; }

label.toggle:has(:checked) {
  border: 1px solid transparent;
  background: color-mix(in oklab, var(--good) 14%, transparent);
  color: var(--good);
  text-decoration: none;
}

label.toggle:has(:focus-visible) { outline: 2px solid var(--ring); outline-offset: 1px; }

/* Tasks and requirements take these colors in turn. */
.tint-0 { --tint: #e0a030; }
.tint-1 { --tint: #4f8fd6; }
.tint-2 { --tint: #d9668c; }
.tint-3 { --tint: #8c73d1; }
.tint-4 { --tint: #8fb03e; }
.tint-5 { --tint: #e07444; }
.tint-6 { --tint: #45b4d1; }
.tint-7 { --tint: #a8825e; }

.swatch { flex: none; width: 0.7rem; height: 0.7rem; border-radius: 50%; background: var(--tint); }

/* What a check made of something. */
.agrees { --tone: var(--good); }
.aside { --tone: var(--input); }
.caution { --tone: var(--wary); }
.problem { --tone: var(--bad); }
