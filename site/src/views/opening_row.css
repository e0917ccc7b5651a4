.opening { display: grid; grid-template-columns: 6.6rem 1fr 1fr; align-items: center; gap: 0.3rem; min-height: 2.3rem; }
input[type="time"] { width: 100%; min-width: 0; padding-inline: 0.4rem 0.2rem; }
.refusal { grid-column: 1 / -1; font-size: 0.85rem; }

@media (width < 26rem) {
  .opening { grid-template-columns: 1fr 1fr; }
  label:has(:checked) { grid-column: 1 / -1; }
}
