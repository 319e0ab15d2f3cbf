.sheet-of-hearts {
  width: 60rem;
  max-width: calc(100vw - 1.5rem);
  background: #f1e6cc;
  color: var(--ink);
}

header { display: flex; align-items: center; justify-content: space-between }
h2 { margin: 0; font-size: 1.6rem; font-weight: 400 }
h3 { margin: 0; font-size: 1.05rem }
p { margin: 0; color: inherit }

ul {
  display: grid;
  grid-template-columns: repeat(auto-fill, minmax(17rem, 1fr));
  gap: 0.5rem;
  margin: 0.9rem 0 0;
  padding: 0;
  list-style: none;
}
li {
  display: flex;
  gap: 0.7rem;
  align-items: center;
  margin: 0;
  padding: 0.5rem 0.6rem;
  border: 1px solid #c9b68c;
}
li.merciful { background: #ffd04d55 }

svg {
  flex: none;
  width: 3.6rem;
  height: auto;
  border: 2px solid var(--ink);
  border-radius: 2rem 2rem 0 0;
  background: #8f1730;
  stroke-linecap: round;
  stroke-linejoin: round;
}

.sketch { color: var(--faint-ink); font-size: 0.82rem; font-style: italic }
.feeling { display: flex; gap: 0.3rem; align-items: center; font-size: 0.88rem; line-height: 1.25 }
.feeling span { width: 3.7rem }
.feeling i {
  height: 0.55rem;
  background: repeating-linear-gradient(90deg, currentColor 0 7px, transparent 7px 8px);
}
.hunger { color: var(--hunger) }
.grudge { color: var(--grudge) }
.affection { color: var(--affection) }
.vote { font-size: 0.88rem; font-weight: 700 }
