.count { margin: 0; white-space: nowrap; font-size: 0.98rem }
.count strong { color: var(--gold); font-size: 1.45rem; font-weight: 400 }

section :global([role=tablist]) { gap: 0; justify-content: space-between }
section :global([role=tab]) { padding-inline: 0.4rem; font-size: 0.95rem }
section :global([role=tabpanel]) { display: block; margin: 0; padding: 0.4rem 0 }

.choice {
  display: grid;
  grid-template-columns: 9.2rem 1fr 2.4rem;
  gap: 0.4rem;
  align-items: center;
  width: 100%;
  min-height: 1.7rem;
  padding: 0 0.4rem;
  border-radius: var(--radius);
  text-align: start;
  cursor: pointer;
}
.choice:hover { background: #ffffff10 }
.choice[aria-pressed=true] {
  background: var(--gold-tint);
  color: var(--gold);
  box-shadow: inset 2px 0 var(--gold);
}

.bar {
  display: flex;
  height: 0.45rem;
  border-radius: 1px;
  background: var(--blue);
  overflow: hidden;
}
.bar span { background: var(--gold); transition: width 0.4s }
.share { color: var(--faded); font-size: 0.85rem; text-align: end }

.picks {
  display: flex;
  flex-wrap: wrap;
  gap: 0.3rem;
  align-items: center;
  min-height: 2rem;
  outline: none;
}
.picks p { margin: 0 0.4rem; color: var(--faded); font-size: 0.9rem; font-style: italic }
.pick { color: var(--gold) }

.veins { margin-top: auto; padding-top: 0.6rem; border-top: 1px solid var(--rule) }
.veins h2 { margin: 0 0 0.4rem; color: var(--gold); font-size: 1.1rem; font-weight: 400 }
.veins div { display: grid; grid-template-columns: repeat(3, auto); gap: 0.3rem }
.veins [aria-pressed=true] { background: var(--gold); color: var(--ink) }
.cause {
  min-height: 2lh;
  margin: 0.5rem 0 0;
  color: var(--faded);
  font-size: 0.9rem;
  font-style: italic;
  line-height: 1.3;
}

@media (pointer: coarse) {
  .choice { min-height: 2.5rem }
}

/* A bar takes the color of its row's words, whether or not that's picked. */
@media (forced-colors: active) {
  .choice { color: ButtonText }
  .bar { outline: 1px solid; background: none; forced-color-adjust: none }
  .bar span { background: currentColor }
  .share { color: inherit }
}
