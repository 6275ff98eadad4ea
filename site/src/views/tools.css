.tools, .cluster { display: flex; flex-wrap: wrap; align-items: center; gap: 0.4rem 0.75rem; }
.tools { justify-content: space-between; min-height: 2.9rem; }
.tools p { color: var(--chalk-dim); }

.selection { padding: 0.15rem 0.5rem 0.15rem 0.75rem; border-radius: 0.6rem; background: #ffffff12; }
.selection strong { color: var(--air); }

label { gap: 0; width: 8.5rem; margin: 0; }
.caption { display: flex; justify-content: space-between; color: var(--chalk-dim); font-size: 0.78rem; font-weight: 400; }
.caption b { color: var(--chalk); font-variant-numeric: tabular-nums; }
input { width: 100%; min-width: 0; height: 1.4rem; min-height: 0; accent-color: var(--brass); }
