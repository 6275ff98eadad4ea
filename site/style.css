@import "stet/look";

@palette { color: #1f6f68; gray: warm }

:root {
  --font-heading: "Iowan Old Style", "Palatino Linotype", Palatino, Georgia, serif;
  --paper: light-dark(#f6f0e2, #161a19);
  --sheet: light-dark(#fffcf4, #202625);
  --odd: light-dark(#b23a1e, #ff9d7e);
  --tint: color-mix(in srgb, var(--primary-text) 11%, transparent);
  --blank-border: 1px dashed light-dark(#d5ccb6, #39413f);

  /* On the screen, the stage is dark in both themes, and these are its colors. */
  --slate: #12302f;
  --slate-deep: #0b2120;
  --chalk: #f3eedd;
  --chalk-dim: #9fbcb5;
  --brass: #e9c46a;
  --air: #6fe3d2;
  --finger: #f2a284;

  /* The bore is dark even where the stage isn't, so its wave keeps this color. */
  --wave: var(--air);
}

html, body { background: var(--paper); }

main {
  display: grid;
  grid-template-columns: minmax(0, 1fr);
  gap: 1rem;
  max-width: 84rem;
  margin-inline: auto;
  padding: 1rem clamp(0.5rem, 2vw, 1.5rem) 3rem;
}

h1, h2, p { margin: 0; }
h1 { font-size: 1.7rem; }
h2 { font: 600 1.3rem var(--font-heading); }

/* A heading on the left, with its controls on the right. */
.masthead {
  display: flex;
  flex-wrap: wrap;
  align-items: center;
  justify-content: space-between;
  gap: 0.5rem 1.5rem;
}

.masthead hgroup { display: flex; flex-wrap: wrap; align-items: baseline; gap: 0 1rem; }
.masthead p { color: var(--muted-foreground); }
.masthead button.small:not([aria-pressed]) { border: 1px solid var(--border); background: var(--sheet); }
.masthead .actions { --gap: 0.3rem; }

.stage {
  display: grid;
  grid-template-columns: minmax(0, 1fr) auto;
  overflow: hidden;
  border-radius: 1rem;
  background: radial-gradient(120% 100% at 45% 0%, #1c4744, var(--slate) 70%);
  color: var(--chalk);
  box-shadow: 0 8px 24px -12px #000a;
}

.stage button.small { border-color: #ffffff30; background: #ffffff10; color: var(--chalk); }
.stage button.small:hover:enabled { background: #ffffff26; }
.stage button.small[aria-pressed="true"]:enabled { background: var(--air); color: var(--slate-deep); }

.workbench {
  display: grid;
  grid-template-columns: minmax(0, 1fr);
  align-content: space-between;
  gap: 0.5rem;
  padding: 0.75rem 1rem 1rem;
}

@media (width < 60rem) {
  .stage { grid-template-columns: minmax(0, 1fr); }
  .workbench { padding-inline: 0.5rem; }
}

/* Backgrounds show which holes are covered, so they're always printed. The stage is light on paper,
   or it would take a page of ink. */
@media print {
  :root, .stage { color-scheme: light; }
  main { print-color-adjust: exact; }

  .stage {
    --slate: white;
    --slate-deep: white;
    --chalk: #12302f;
    --chalk-dim: #3d5753;
    --brass: #755700;
    --air: #0d6459;
    --finger: #a03a12;
    background: none;
    box-shadow: none;
  }
}

/* Forced colors replace the stage's background but leave its drawings, so those follow the theme. */
@media (forced-colors: active) {
  .stage {
    --slate: Canvas;
    --slate-deep: Canvas;
    --chalk: CanvasText;
    --chalk-dim: CanvasText;
    --brass: CanvasText;
    --air: Highlight;
    --finger: CanvasText;
  }
}
