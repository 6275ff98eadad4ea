.catalog { display: grid; grid-template-columns: minmax(0, 1fr); gap: 0.6rem; }
.listing {
  --background: var(--sheet);
  padding: 0.75rem 1rem;
  border: 1px solid var(--border);
  border-radius: 0.6rem;
  background: var(--sheet);
}

.filters { margin-bottom: 0.5rem; }
.holes { color: var(--primary-text); font-size: 1.05rem; letter-spacing: 0.08em; }
.overblown { min-width: 5.5rem; color: var(--primary-text); }
