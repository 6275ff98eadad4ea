.catalog { display: grid; grid-template-columns: minmax(0, 1fr); gap: 0.6rem; }
.filters { margin-bottom: 0.5rem; }
.holes { color: var(--primary-text); font-size: 1.05rem; letter-spacing: 0.08em; }
