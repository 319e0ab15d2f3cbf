.hint, .caption {
  position: absolute;
  top: 0.8rem;
  left: 0.8rem;
  display: grid;
  margin: 0;
  font-size: 0.9rem;
  line-height: 1.3;
  pointer-events: none;
}
.hint { color: var(--faded); font-style: italic }
.caption {
  padding: 0.5rem 0.7rem;
  border: 1px solid var(--rule);
  border-radius: var(--radius);
  background: var(--sheer-wall);
}
.caption strong { color: #9db8ff; font-size: 1rem; font-weight: 400 }
.caption.home strong { color: var(--gold) }

@media (width < 45rem) {
  .hint { top: 0.5rem; width: 4rem; font-size: 0.8rem }
  .hint span { display: none }
}
