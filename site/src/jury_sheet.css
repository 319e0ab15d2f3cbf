.sheet-of-hearts {
  width: 60rem;
  max-width: calc(100vw - 1.5rem);
  max-height: calc(100dvh - 1.5rem);
  padding: 0.9rem 1.2rem;
  background: var(--parchment);
  color: var(--ink);
}

header { display: flex; align-items: center; justify-content: space-between; margin: 0 }
h2 { margin: 0; font-size: 1.6rem; font-weight: 400 }
h3 { margin: 0; font-size: 1.05rem }
p { margin: 0; color: inherit }
.rule { margin-top: 0.4rem; font-size: 0.92rem; line-height: 1.25 }

/* The moments stay in reach while the villagers scroll under them. */
.moments {
  position: sticky;
  top: -0.9rem;
  z-index: 1;
  display: grid;
  grid-template-columns: repeat(6, auto);
  gap: 0;
  margin: 0.6rem 0 0;
  background: var(--parchment);
  box-shadow: inset 0 -1px var(--parchment-rule);
}
.moments :global([role=tab]) {
  justify-content: center;
  padding-inline: 0.2rem;
  color: var(--faint-ink);
  line-height: 1.05;
  white-space: normal;
  scroll-margin: 0;
}
.moments :global([aria-selected=true]) { background: var(--red-tint); color: var(--red) }
.moment { display: block; margin: 0; padding: 0 }

.room {
  display: grid;
  grid-template-columns: 15rem 1fr;
  align-items: center;
  padding-top: 0.6rem;
  line-height: 1.25;
}
.mood { font-size: 1.1rem }
.totals { display: flex; gap: 0.8rem; font-size: 0.92rem; white-space: nowrap }
.why { grid-area: 1 / 2 / 3; color: var(--faint-ink); font-size: 0.92rem; font-style: italic }

ul {
  display: grid;
  grid-template-columns: repeat(auto-fill, minmax(min(18.5rem, 100%), 1fr));
  gap: 0.5rem;
  margin: 0.6rem 0 0;
  padding: 0;
  list-style: none;
}
li {
  display: flex;
  gap: 0.7rem;
  align-items: center;
  margin: 0;
  padding: 0.4rem 0.6rem;
  border: 1px solid var(--parchment-rule);
}
li.merciful { background: #ffd04d55 }

svg {
  flex: none;
  width: 3.6rem;
  height: auto;
  border: 2px solid var(--ink);
  border-radius: 2rem 2rem 0 0;
  background: var(--red);
  stroke-linecap: round;
  stroke-linejoin: round;
}

.sketch { color: var(--faint-ink); font-size: 0.82rem; font-style: italic }
.feeling { display: flex; gap: 0.3rem; align-items: center; font-size: 0.88rem; line-height: 1.25 }
.feeling span { width: 3.7rem }
.feeling i {
  height: 0.55rem;
  background: repeating-linear-gradient(90deg, currentColor 0 7px, transparent 7px 8px);
}
.feeling em {
  padding-inline: 0.3rem;
  border-radius: 0.6rem;
  box-shadow: inset 0 0 0 1px;
  font-size: 0.78rem;
  font-style: normal;
}
.vote { font-size: 0.88rem; font-weight: 700 }

@media (width < 45rem) {
  h2 { font-size: 1.35rem }
  .moments { grid-template-columns: repeat(3, 1fr) }
  .moments :global([role=tab]) { font-size: 0.92rem }
  .room { display: block }
  .why { margin-top: 0.25rem }
}

/* Forced colors would drop the bars' gradient and the rings' shadow. */
@media (forced-colors: active) {
  .feeling :is(i, em) { color: CanvasText; forced-color-adjust: none }
}
