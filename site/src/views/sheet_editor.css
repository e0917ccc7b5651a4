.editor { position: relative; }

/* The two layers have to wrap their lines in exactly the same places. */
.marks, textarea {
  box-sizing: border-box;
  margin: 0;
  padding: 1rem 1.2rem;
  border: 1px solid transparent;
  font: 1.1rem / 1.65 var(--font-heading);
  letter-spacing: normal;
  white-space: pre-wrap;
  overflow-wrap: break-word;
  text-wrap: wrap;
}

.marks { min-height: 12rem; color: transparent; }

textarea {
  position: absolute;
  inset: 0;
  width: 100%;
  height: 100%;
  max-height: none;
  overflow: hidden;
  border-color: var(--input);
  background: none;
  resize: none;
}

mark {
  padding: 0;
  border-radius: 3px 3px 0 0;
  background: color-mix(in oklab, var(--tone) 18%, transparent);
  box-shadow: 0 2px var(--tone);
  color: transparent;
}
