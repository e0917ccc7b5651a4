.fields { grid-template-columns: repeat(auto-fit, minmax(11rem, 1fr)); }
.exports { justify-content: flex-end; }

.letter { gap: 1.4rem; padding: clamp(1rem, 5vw, 3rem); border-radius: 3px; box-shadow: 0 6px 24px rgb(0 0 0 / 8%); overflow-wrap: anywhere; }
.letter h2 { font-size: 1.6rem; }
.letter section { display: grid; gap: 0.5rem; margin: 0; padding-top: 1rem; border-top: 1px solid var(--border); }

.stamp {
  padding: 0.3rem 0.7rem;
  border: 2px solid;
  border-radius: 4px;
  color: var(--tone);
  font-size: 0.75rem;
  font-weight: 700;
  letter-spacing: 0.06em;
  text-transform: uppercase;
  rotate: -3deg;
}

dl { display: grid; grid-template-columns: minmax(0, 1fr); gap: 0.35rem; }
dl div { display: grid; grid-template-columns: min(10rem, 32%) minmax(0, 1fr); gap: 1rem; break-inside: avoid; }
dt { margin: 0; color: var(--muted-foreground); font-weight: 400; }
dd { margin: 0; white-space: pre-line; }

.sheet { font: 1.05rem / 1.55 var(--font-heading); white-space: pre-wrap; }

@media print {
  .details, .listing, .exports { display: none; }
  .letter { padding: 0.5rem; border: 0; box-shadow: none; }
}
