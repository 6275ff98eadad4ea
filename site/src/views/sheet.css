/* Its height is fixed, so that the keys and the pad never move from under a finger. */
#sheet {
  display: grid;
  grid-template: auto 11.5rem / minmax(0, 1fr);
  gap: 0.25rem;
  padding: 0.5rem 0.5rem 0.25rem;
  border-radius: 0.6rem;
  outline: none;
  background: var(--slate-deep);
  break-inside: avoid;
}

header { display: flex; align-items: center; gap: 0.5rem; }
hgroup { display: flex; flex: 1; flex-wrap: wrap; align-items: baseline; gap: 0 0.75rem; padding-left: 0.25rem; }
hgroup p { color: var(--chalk-dim); font-size: 0.75rem; line-height: 1.25; }
h2 { color: var(--brass); font-size: 1.1rem; line-height: 1.1; }

/* Part of a note shows at the edge, as a sign that there are more. */
ol {
  --notes-in-view: 16.5;
  display: flex;
  gap: 7px;
  margin: 0;
  padding: 6px;
  overflow-x: auto;
  list-style: none;
  scrollbar-width: thin;
}

/* A note is as light or as dark as the chart's cards, so that a covered hole looks the same. */
li {
  --ink: var(--primary-text);
  display: flex;
  flex: 0 0 max(3.1rem, 100% / var(--notes-in-view) - 7px);
  flex-direction: column;
  align-items: center;
  justify-content: space-evenly;
  margin: 0;
  border-radius: 0.5rem;
  background: var(--sheet);
  color: var(--ink);
}

@media screen {
  li { color-scheme: light dark; }
}

li.odd { --ink: var(--odd); }
li.played { opacity: 0.6; }
li[aria-current="true"] { background: light-dark(#ffeeb8, #4b4326); outline: 3px solid var(--brass); outline-offset: 2px; }
li strong { font: 600 1rem / 1.2 var(--font-heading); }
li small { order: 1; color: var(--muted-foreground); font-size: 0.75rem; }

.message { display: grid; place-content: center; justify-items: center; gap: 0.6rem; text-align: center; }
.message strong { font: 600 1.4rem var(--font-heading); }

@media (prefers-reduced-motion: no-preference) {
  ol { scroll-behavior: smooth; }
}

@media (width < 40rem) {
  ol { --notes-in-view: 5.5; }
}
