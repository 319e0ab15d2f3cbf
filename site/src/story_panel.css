article {
  --verdict: var(--blue);
  display: flex;
  flex: 1;
  flex-direction: column;
  gap: 0.55rem;
  padding: 0.7rem 1rem 0.8rem;
  border-top: 4px solid var(--verdict);
  background: linear-gradient(#f4ebd5, #e9dbba);
  color: var(--ink);
  overflow-y: auto;
  animation: unroll 0.35s ease-out;
}
article.home { --verdict: var(--affection) }

@keyframes unroll {
  from { opacity: 0; translate: 0 2rem }
}

header { display: flex; gap: 0.5rem; align-items: center }
.outcome { flex: 1 }
h2 {
  display: inline-block;
  margin: 0 0.6rem 0 0;
  color: var(--verdict);
  font-size: 1.45rem;
  font-weight: 400;
}
p { margin: 0 }
.serial { color: var(--faint-ink); font-size: 0.85rem; white-space: nowrap }
.ending { margin-top: -0.35rem; font-size: 0.95rem; font-style: italic; line-height: 1.25 }

.ask, .quiet { flex: none; font-size: 1rem }
.ask { min-width: 13.5rem; border: 0; background: var(--blue); color: var(--cream) }
.ask:hover { background: #2a48c4 }
.quiet { border: 1px solid var(--faint-ink); background: none; color: var(--ink) }
.quiet[aria-pressed=true] { background: var(--ink); color: var(--cream) }

.turned-votes { margin-block: -0.4rem -0.15rem; font-size: 0.92rem; line-height: 1.25 }
.won { color: var(--affection) }
.lost { color: var(--grudge) }

.changed { background: #ffd04d66 }
.different { background: var(--red-tint) }

details { margin: -0.3rem 0 0; padding: 0; border: 0; font-size: 0.85rem; line-height: 1.2 }
summary {
  gap: 0.4rem;
  min-height: 0;
  margin: -0.25rem -0.5rem;
  padding: 0.25rem 0.5rem;
  outline-offset: -0.25rem;
  color: var(--faint-ink);
  font-weight: 400;
}
summary:hover { color: var(--ink) }
.different summary { color: var(--red); font-style: italic }
blockquote {
  margin: 0.25rem 0 0;
  padding: 0 0 0 0.4rem;
  border-inline-start: 2px solid var(--parchment-rule);
  color: var(--faint-ink);
  font-style: italic;
}

.telling { font-size: 0.92rem; line-height: 1.27 }
.effects { margin-top: auto; color: var(--faint-ink); font-size: 0.8rem; line-height: 1.25 }
.effect::first-letter { text-transform: uppercase }

.hands { display: flex; gap: 2px; align-items: center; font-size: 0.8rem; white-space: nowrap }
.hands i {
  flex: 0 1 0.55rem;
  height: 0.85rem;
  border-radius: 50% 50% 0 0 / 60% 60% 0 0;
  background: #2444b8;
  box-shadow: inset 0 0 0 1px var(--ink);
}
.hands .merciful { background: #ffc425 }
.hands span { margin-inline-start: 0.25rem }
.hands em { color: var(--red) }

/* These columns are too narrow for the hands and both counts on one line. */
@media (45rem <= width < 80rem) {
  .compared .hands { flex-wrap: wrap }
  .compared .hands span { flex-basis: 100%; margin: 0; line-height: 1.2 }
}

@media (pointer: coarse) {
  summary { margin-block: -0.45rem; padding-block: 0.7rem; outline-offset: -0.5rem }
}

@media (width < 60rem) {
  header { position: relative; flex-wrap: wrap }
  .outcome { flex-basis: 100%; padding-inline-end: 2.2rem }
  .ask, .quiet { flex: auto; padding-inline: 0.5rem }
  .close { position: absolute; top: 0; right: -0.5rem }
  .ending, .turned-votes { margin-block: 0 }
  details { font-size: 0.92rem }
  .telling { font-size: 1rem }
}

/* The verdict shares its line with as many as five buttons. */
@media (60rem <= width < 84rem) {
  header { gap: 0.3rem }
  .ask, .quiet { padding-inline: 0.45rem; font-size: 0.88rem }
  .ask { min-width: 11rem }
  .close { margin-inline: -0.2rem -0.6rem }
}

@media (60rem <= width < 72rem) {
  h2 { margin: 0; font-size: 1.15rem; line-height: 1.05 }
  .serial { display: none }
}

@media (width >= 100rem) {
  .telling { font-size: 1.05rem }
  .effects { font-size: 0.88rem }
}

@media (prefers-reduced-motion: reduce) {
  article { animation: none }
}

/* Forced colors drop gradients and shadows. A hand is filled for mercy, and otherwise hollow. */
@media (forced-colors: active) {
  article { background: Canvas }
  .hands i { border: 1px solid CanvasText; background: Canvas }
  .hands .merciful { background: CanvasText }
}
