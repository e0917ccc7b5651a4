.topics { display: flex; flex-wrap: wrap; gap: 0.3rem 1rem; font-size: 0.85rem; }
.topic { display: inline-flex; align-items: center; gap: 0.25rem; color: var(--tone); }
.topic.problem { font-weight: 600; }
