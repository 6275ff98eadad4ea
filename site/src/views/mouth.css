.mouth {
  display: grid;
  grid-template-rows: auto 1fr auto;
  gap: 0.6rem;
  width: 13.5rem;
  padding: 0.75rem 1rem;
  background: var(--slate-deep);
}

.tuner { display: grid; text-align: center; font-variant-numeric: tabular-nums; }
.tuner strong { color: var(--air); font: 600 2.4rem / 2.9rem var(--font-heading); }
.tuner .silent { color: var(--chalk); font-size: 1.5rem; }
.tuner span { color: var(--chalk-dim); font-size: 0.82rem; }

.dial {
  position: relative;
  height: 12px;
  margin-top: 0.3rem;
  background:
    linear-gradient(var(--chalk-dim) 0 0) center / 1px 100% no-repeat,
    linear-gradient(#ffffff24 0 0) center / 100% 2px no-repeat;
}

.needle { position: absolute; width: 4px; height: 100%; translate: -50%; border-radius: 2px; background: var(--air); }

#breath {
  position: relative;
  display: flex;
  flex-direction: column-reverse;
  min-height: 11rem;
  overflow: hidden;
  border-radius: 0.6rem;
  box-shadow: 0 0 0 1px #ffffff30;
  cursor: ns-resize;
  touch-action: none;
  user-select: none;
}

#breath:hover { box-shadow: 0 0 0 1px var(--air); }

.level { position: absolute; inset: auto 0 0; background: linear-gradient(#6fe3d255, #6fe3d218); }
.level.blowing { border-top: 2px solid var(--air); }

.zone {
  position: relative;
  display: flex;
  align-items: center;
  justify-content: space-between;
  padding-inline: 0.7rem;
  border-top: 1px dashed #ffffff24;
  font-weight: 600;
}

.zone small { color: var(--chalk-dim); font-weight: 400; }
.zone.normal { background: #6fe3d21c; }
.zone.hard { border: none; background: #e9c46a1f; }

@media (width < 60rem) {
  .mouth { grid-template: 1fr auto / 1fr 1.2fr; align-items: center; width: auto; }
  #breath { grid-area: 1 / 2 / 3; height: 11rem; }
}
