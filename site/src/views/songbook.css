.songbook { display: grid; gap: 0.6rem; }

ul { display: grid; grid-template-columns: repeat(4, 1fr); gap: 0.4rem; margin: 0; padding: 0; list-style: none; }
li { display: flex; gap: 2px; margin: 0; }

.song {
  display: grid;
  flex: auto;
  grid-template-columns: auto 1fr;
  align-content: center;
  align-items: center;
  gap: 0 0.7rem;
  height: auto;
  padding: 0.5rem 0.75rem;
  border: 1px solid var(--border);
  border-radius: 0.6rem;
  background: var(--sheet);
  color: var(--primary-text);
  text-align: start;
}

.song :global(svg) { grid-row: 1 / 3; }
.song strong { font: 600 1rem var(--font-heading); }
.song small { color: var(--muted-foreground); }
button.song:hover, .song[aria-pressed="true"] { border-color: currentColor; }

.song.locked { border: var(--blank-border); background: none; color: var(--muted-foreground); }
.song.locked strong { font-weight: 400; }

.learn {
  display: block;
  flex: none;
  width: auto;
  height: auto;
  padding: 0.4rem 0.7rem;
  border-radius: 0.6rem;
  background: var(--tint);
  color: var(--primary-text);
  font-size: 0.85rem;
  font-weight: 600;
  text-align: center;
}

.learn:hover { box-shadow: inset 0 0 0 1px currentColor; }

@media (width < 60rem) {
  ul { grid-template-columns: repeat(2, 1fr); }
}

@media (width < 40rem) {
  li { flex-direction: column; }
}
