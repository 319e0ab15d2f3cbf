@import "stet/look";

@palette { color: #f3c24b }

:root {
  /* The dark church around the window. */
  --night: #07060b;
  --wall: #100e16;
  --sheer-wall: #100e16e8;
  --rule: #2b2633;
  --vellum: #ece2cd;
  --faded: #b0a693;
  --gold: #f3c24b;
  --gold-tint: #f3c24b24;

  /* The stories and the sheets, and what's written on them. */
  --parchment: #f1e6cc;
  --parchment-rule: #c9b68c;
  --cream: #fff4d6;
  --ink: #261c14;
  --faint-ink: #5f5140;
  --red: #8f1730;
  --red-tint: #8f173014;
  --blue: #1c349a;
  --blue-tint: #1c349a22;

  --hunger: #1c6b4c;
  --grudge: var(--blue);
  --affection: #8f5a00;

  /* Keep these two golds apart. They begin alike and are alike under the pointer, but a rescue is
     a button with a border and ends deeper, while a what-if is a bare row and ends paler. */
  --pale-gold: #ffe184;
  --rescue-gold: linear-gradient(var(--pale-gold), #f5bd35);
  --what-if-gold: linear-gradient(var(--pale-gold), #f8c84c);
  --hovered-gold: #ffeaa6;

  --radius: 3px;
  --font-size: 1rem;
  --font-sans: "Iowan Old Style", Palatino, "Palatino Linotype", "Liberation Serif", serif;
  --font-heading: var(--font-sans);
}

body { margin: 0; background: var(--night) }

/* A feeling has the same color wherever it's named. */
.hunger { color: var(--hunger) }
.grudge { color: var(--grudge) }
.affection { color: var(--affection) }

/* A trial's five acts stand side by side, like the panels under an altarpiece. */
.acts {
  display: grid;
  flex: 1;
  grid-template-columns: repeat(5, minmax(0, 1fr));
  margin: 0 -0.6rem;
  padding: 0;
  list-style: none;
}
.acts > li { display: flex; flex-direction: column; gap: 0.3rem; margin: 0; padding: 0.2rem 0.6rem }
.acts > li + li { border-inline-start: 1px solid var(--parchment-rule) }
.acts h3 { margin: 0; color: var(--red); font-size: 0.95rem; font-weight: 700 }

@media (width < 45rem) {
  .acts { grid-template-columns: 1fr }
  .acts > li { padding-block: 0.6rem; border-top: 1px solid var(--parchment-rule) }
  .acts > li + li { border-inline-start: 0 }
}

/* The look doesn't force colors on what's chosen, so ours would show there on the wrong ground. */
@media (forced-colors: active) {
  [aria-pressed=true], [aria-selected=true] {
    background: Highlight !important;
    color: HighlightText !important;
    outline-color: HighlightText !important;
    outline-offset: -4px !important;
  }
}
