p { margin: 0 }
.legend { margin-top: -0.35rem; font-size: 0.95rem; font-style: italic; line-height: 1.25 }
.legend span { white-space: nowrap }
.legend :global(svg), .what-if :global(svg) { flex: none; width: 0.9em; height: 0.9em }

.choices { display: grid; gap: 1px; margin-inline: -0.3rem }

.what-if, .own {
  display: flex;
  gap: 0.25rem;
  align-items: center;
  min-height: 1.25rem;
  padding: 0 0.3rem;
  border-radius: var(--radius);
  font-size: 0.92rem;
  line-height: 1.05;
  text-align: start;
}
.what-if span, .own span { flex: 1 }

.what-if { cursor: pointer; outline-color: var(--ink); outline-offset: -1px }
.what-if b { color: var(--grudge) }
.what-if:hover { background: var(--blue-tint) }
.home { background: var(--what-if-gold) }
.home b { color: inherit }
.home:hover { background: var(--hovered-gold) }

.own { color: var(--red); box-shadow: inset 0 0 0 1px }
.own i { font-size: 0.85em }

/* Equal columns would be too narrow for the antics' names. */
@media (45rem <= width < 80rem) {
  .factors { grid-template-columns: repeat(5, auto) }
}

@media (60rem <= width < 72rem) {
  .factors > li { padding-inline: 0.35rem }
  .factors { margin-inline: -0.35rem }
  .choices { margin-inline: -0.2rem }
  .what-if, .own { gap: 0.15rem; min-height: 1.6rem; padding-inline: 0.2rem; font-size: 0.84rem }
}

@media (width < 45rem) {
  .choices { grid-auto-flow: column; grid-template: repeat(5, auto) / 1fr 1fr; column-gap: 0.6rem }
  .what-if, .own { min-height: 2rem; font-size: 1rem }
  .legend { margin-top: 0 }
}

@media (pointer: coarse) {
  .what-if, .own { min-height: 2.5rem }
}
