.chart { display: grid; gap: 0.6rem; }
h3 { margin: 0; font: 600 1.15rem var(--font-heading); }
.odd-count { color: var(--odd); font-weight: 600; }
.legend { color: var(--muted-foreground); font-size: 0.85rem; }

/* A wide screen has a little over an octave in each row. */
.cards {
  display: grid;
  grid-template-columns: repeat(auto-fill, minmax(max(4.2rem, 100% / 14 - 0.4rem), 1fr));
  grid-auto-flow: dense;
  gap: 0.4rem;
  margin: 0;
  padding: 0;
  list-style: none;
}

.cards li { display: flex; flex-direction: column; gap: 2px; margin: 0; break-inside: avoid; }

.note-card {
  --ink: var(--primary-text);
  position: relative;
  display: flex;
  flex: auto;
  flex-direction: column;
  align-items: center;
  justify-content: space-between;
  gap: 0.25rem;
  min-width: 0;
  height: auto;
  min-height: 7rem;
  padding: 0.4rem 0.35rem;
  border: 1px solid var(--border);
  border-radius: 0.6rem;
  background: var(--sheet);
}

.note-card strong { font: 600 1.1rem var(--font-heading); color: var(--ink); }
.note-card.odd { --ink: var(--odd); }
button.note-card:hover { border-color: var(--ink); }
.note-card[aria-current="true"] { border-color: var(--ink); box-shadow: 0 0 0 1.5px var(--ink); }
.note-card.blank { --ink: var(--muted-foreground); border: var(--blank-border); background: none; }
.note-card.blank strong { font-weight: 400; }
.advice { color: var(--primary-text); font: italic 0.8rem / 1.1 var(--font-heading); text-align: center; }

.tag {
  position: absolute;
  top: 2.1rem;
  right: 0.3rem;
  color: var(--odd);
  font: italic 0.75rem var(--font-heading);
}

.figures, .ticks { order: 1; }
.figures { display: grid; color: var(--muted-foreground); font-size: 0.72rem; line-height: 1.25; text-align: center; }
.tuning { color: var(--foreground); font-weight: 600; }

.ticks { width: 100%; height: 14px; border-radius: 3px; background: color-mix(in srgb, var(--foreground) 5%, transparent); }
.ticks rect { fill: var(--primary-text); opacity: 0.14; }
.ticks line { stroke: var(--muted-foreground); vector-effect: non-scaling-stroke; }
.ticks line.best { stroke: var(--ink); stroke-width: 3; }

.stacked .blank {
  display: grid;
  grid-template-columns: 1.75rem minmax(0, 1fr);
  align-content: center;
  gap: 0 2px;
  min-height: 0;
  padding: 1px 0.25rem;
  border-radius: 0.35rem;
}

.stacked .blank strong { font-size: 0.82rem; }
.stacked .advice { grid-area: 2 / 1 / 3 / 3; font-size: 0.75rem; }
.stacked .ticks { height: 10px; }

/* Every cell leaves room for this button, so that the cards in a row are of one height. */
.cards:has(.more) > li:not(.others, :has(.more)) { padding-bottom: calc(1.6rem + 2px); }

.more {
  display: block;
  height: 1.6rem;
  min-height: 0;
  border-radius: 0.4rem;
  background: var(--tint);
  color: var(--primary-text);
  font-size: 0.8rem;
  font-weight: 600;
  text-align: center;
}

.more:hover { box-shadow: inset 0 0 0 1px currentColor; }
.more[aria-expanded="true"] { background: var(--primary-text); color: var(--sheet); }

/* The list comes right after its card, and the dense grid lets later cards finish that card's row. */
.cards .others { grid-column: 1 / -1; gap: 0.4rem; padding: 0.5rem; border-radius: 0.6rem; background: var(--tint); }
.others p { color: var(--primary-text); font-size: 0.85rem; font-weight: 600; }

/* When a grid's cards move to the next sheet of paper, Chromium prints what follows on top of them. */
@media print {
  .chart { display: flex; flex-direction: column; }
}
