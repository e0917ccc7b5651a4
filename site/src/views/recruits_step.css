.groups { display: grid; grid-template-columns: repeat(auto-fill, minmax(13rem, 1fr)); gap: 0.75rem; }

figure { display: grid; align-content: start; gap: 0.6rem; margin: 0; padding: 0.8rem; border-radius: var(--radius); background: var(--desk); }
figcaption { display: flex; flex-wrap: wrap; justify-content: space-between; gap: 0 0.5rem; margin: 0; color: inherit; font-size: 0.85rem; overflow-wrap: anywhere; }

.people { display: grid; grid-template-columns: repeat(12, 1fr); gap: 4px; }
.people i { aspect-ratio: 1; border: 1.5px solid var(--good); border-radius: 50%; background: var(--good); }
.people .spare { border-style: dashed; background: none; }

progress { width: 100%; }
label.inline { flex: none; white-space: nowrap; }
.owed { white-space: normal; }
.owed.danger { color: var(--bad); }
.hours .dates { font-size: 1.15rem; white-space: normal; }
