.diagram {
  display: grid;
  gap: 2px;
  min-width: 19px;
  min-height: 2rem;
  align-content: center;
  padding: 5px 4px;
  border-radius: 6px 6px 3px 3px;
  background: light-dark(#efdca6, #4a4023);
}

.dot { width: 11px; height: 11px; border: 1.5px solid var(--ink); border-radius: 50%; background: var(--sheet); }
.dot.covered { background: var(--ink); }

/* Forced colors clear any background that isn't one of their own. */
@media (forced-colors: active) {
  .diagram, .dot { border-color: CanvasText; background: Canvas; }
  .dot.covered { background: CanvasText; }
}
