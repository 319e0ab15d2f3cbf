.stage {
  position: relative;
  height: 100%;
  background: radial-gradient(closest-side, #171a38, var(--night) 130%);
}

canvas {
  display: block;
  width: 100%;
  height: 100%;
  cursor: pointer;
  touch-action: none;
  outline-offset: -2px;
}
canvas:active { cursor: grabbing }

/* The zoom buttons go in the top corner, where a story can't cover them. */
.corner { position: absolute; top: 0.6rem; right: 0.6rem }
.corner > :global(div) { position: static; flex-direction: column }

@media (width < 45rem) {
  .corner :global(button:is(:disabled, [aria-disabled=true])) { visibility: hidden }
}

/* Forced colors drop the gradient, and on a narrow screen the filters scroll under this. */
@media (forced-colors: active) {
  .stage { background: Canvas }
}
