.conditions { display: flex; flex-wrap: wrap; gap: 0.5rem; outline: none; }
.conditions .input { width: min(10.5rem, 50% - 0.25rem); }

header .row { align-items: center; }
header select { width: auto; }

footer {
  display: flex;
  flex-wrap: wrap;
  align-items: center;
  justify-content: space-between;
  gap: 0.5rem 1rem;
  padding-top: 1rem;
  border-top: 1px solid var(--border);
}
