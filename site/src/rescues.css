p { margin: 0 }
.answer { font-size: 1.1rem }
.aside { color: var(--faint-ink); font-size: 0.9rem; font-style: italic; line-height: 1.25 }
.ways { display: flex; flex-wrap: wrap; gap: 0.25rem }

.rescue {
  max-width: 100%;
  padding: 0.2rem 0.5rem;
  border: 1px solid #7a5410;
  border-radius: var(--radius);
  background: var(--rescue-gold);
  color: var(--ink);
  font-size: 0.92rem;
  line-height: 1.2;
  white-space: normal;
  cursor: pointer;
}
.rescue:hover { background: var(--hovered-gold) }

.admission {
  display: grid;
  gap: 0.7rem;
  justify-items: center;
  max-width: 34rem;
  margin: 1.6rem auto;
  text-align: center;
}
.admission .answer { color: var(--grudge); font-size: 1.6rem; line-height: 1.2; text-wrap: balance }
.no-mercy { font-style: italic }
.admission .rescue { padding: 0.5rem 0.9rem; font-size: 1rem; text-wrap: balance }

@media (pointer: coarse) {
  .rescue { padding: 0.6rem }
}
