.tools, .cluster { display: flex; align-items: center; gap: 0.4rem 0.75rem; }
.tools { justify-content: space-between; min-height: 2.9rem; }
.tools p { color: var(--chalk-dim); }

.pair { display: flex; gap: 0.25rem; }

.selection { padding: 0.15rem 0.5rem 0.15rem 0.75rem; border-radius: 0.6rem; background: #ffffff12; }
.selection strong { color: var(--air); }

label { gap: 0; width: 8.5rem; margin: 0; }
.caption { display: flex; justify-content: space-between; color: var(--chalk-dim); font-size: 0.78rem; font-weight: 400; white-space: nowrap; }
.caption b { color: var(--chalk); font-variant-numeric: tabular-nums; }
input { width: 100%; min-width: 0; height: 1.4rem; min-height: 0; accent-color: var(--brass); }

/* The hole's tools always have their row, so that picking a hole never moves it from under the pointer. */
@media (width < 78rem) {
  .tools { display: grid; grid-template: 2.6rem 3rem / minmax(0, 1fr); }
  label { flex: 1; min-width: 0; max-width: 14rem; }
}

@media (width < 40rem) {
  .cluster { gap: 0.4rem; }
  button { padding-inline: 0.45rem; }
  .selection { padding-inline: 0.4rem; }
  .selection strong { display: none; }
  .caption { font-size: 0.7rem; }
}

/* The Tube slider needs the room. */
@media (width < 24rem) {
  .drill-icon { display: none; }
}
