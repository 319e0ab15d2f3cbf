.stage { position: relative; height: 100%; background: radial-gradient(closest-side, #171a38, var(--night) 130%) }

canvas { display: block; width: 100%; height: 100%; cursor: pointer; touch-action: none; outline-offset: -2px }
canvas:active { cursor: grabbing }

/* The zoom buttons sit in the bottom corner of this, where a story can't cover them. */
.corner { position: absolute; top: 3.4rem; right: 0.4rem; width: 10rem }
