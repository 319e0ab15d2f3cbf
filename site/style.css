@import "stet/look";

@palette { color: #f3c24b }

:root {
  --night: #07060b;
  --wall: #100e16;
  --rule: #2b2633;
  --vellum: #ece2cd;
  --faded: #b0a693;
  --gold: #f3c24b;
  --ink: #261c14;
  --faint-ink: #5f5140;
  --hunger: #1c6b4c;
  --grudge: #1c349a;
  --affection: #8f5a00;

  --radius: 3px;
  --font-size: 1rem;
  --font-sans: "Iowan Old Style", Palatino, "Palatino Linotype", "Liberation Serif", serif;
  --font-heading: var(--font-sans);
}

body { margin: 0; background: var(--night) }

/* A trial's five acts stand side by side, like the panels under an altarpiece. */
.acts {
  display: grid;
  flex: 1;
  grid-template-columns: repeat(5, minmax(0, 1fr));
  margin: 0 -0.6rem;
  padding: 0;
  list-style: none;
}
.acts > li { display: flex; flex-direction: column; gap: 0.3rem; margin: 0; padding: 0.2rem 0.6rem }
.acts > li + li { border-inline-start: 1px solid #c9b68c }
.acts h3 { margin: 0; color: #8f1730; font-size: 0.95rem; font-weight: 700 }

@media (width < 45rem) {
  .acts { grid-template-columns: 1fr }
  .acts > li { padding-block: 0.6rem; border-top: 1px solid #c9b68c }
  .acts > li + li { border-inline-start: 0 }
}

/* The look doesn't force colors on what's chosen, so ours would show there on the wrong ground. */
@media (forced-colors: active) {
  [aria-pressed=true], [aria-selected=true] {
    background: Highlight !important;
    color: HighlightText !important;
    outline-color: HighlightText !important;
    outline-offset: -4px !important;
  }
}
