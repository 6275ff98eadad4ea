.keys { display: flex; align-items: center; justify-content: space-between; gap: 0.5rem 1rem; }
.keys p { flex: 1; text-align: center; color: var(--chalk-dim); font-size: 0.85rem; }
kbd { border-color: #ffffff30; background: #ffffff10; color: var(--chalk); }

.caps { display: flex; gap: 0.3rem; }
.cap:nth-child(4) { margin-left: 0.6rem; }

.cap {
  width: 2.5rem;
  min-width: 0;
  height: 2.3rem;
  padding: 0;
  border: none;
  background: var(--chalk);
  color: var(--slate);
  font-weight: 700;
  box-shadow: 0 3px 0 #8d8a78;
  touch-action: none;
  user-select: none;
}

.cap[aria-pressed="true"] { background: var(--finger); box-shadow: none; translate: 0 3px; }
.cap:disabled { opacity: 0.18; }

/* With few colors to go by, only a key that's down is filled, like a covered hole. */
@media print, (forced-colors: active) {
  .cap[aria-pressed="false"] { border: 1px solid; background: none; color: var(--chalk); box-shadow: none; }
}

@media (width < 40rem) {
  .caps, .cap { flex: 1; min-width: 0; }
  .cap { height: 3rem; }
  .keys p, .toggle { display: none; }
}
