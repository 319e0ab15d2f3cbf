.stage {
  position: relative;
  height: 100%;
  background: radial-gradient(closest-side, #171a38, var(--night) 130%);
}

canvas {
  display: block;
  width: 100%;
  height: 100%;
  cursor: pointer;
  touch-action: none;
  outline-offset: -2px;
}
canvas:active { cursor: grabbing }

/* The zoom buttons sit in the bottom corner of this, where a story can't cover them. */
.corner { position: absolute; top: 0.6rem; right: 0.6rem }
.corner > :global(div) { position: static; flex-direction: column }

.hint, .caption {
  position: absolute;
  top: 0.8rem;
  left: 0.8rem;
  display: grid;
  margin: 0;
  font-size: 0.9rem;
  line-height: 1.3;
  pointer-events: none;
}
.hint { color: var(--faded); font-style: italic }
.caption {
  padding: 0.5rem 0.7rem;
  border: 1px solid var(--rule);
  border-radius: var(--radius);
  background: #100e16e8;
}
.caption strong { color: #9db8ff; font-size: 1rem; font-weight: 400 }
.caption.home strong { color: var(--gold) }

@media (width < 45rem) {
  .hint { top: 0.5rem; width: 4rem; font-size: 0.8rem }
  .corner :global(button:is(:disabled, [aria-disabled=true])) { visibility: hidden }
  .hint span { display: none }
}

/* Forced colors drop the gradient, and on a narrow screen the filters scroll under this. */
@media (forced-colors: active) {
  .stage { background: Canvas }
}
