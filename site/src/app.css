main {
  display: grid;
  grid-template: "title nave" auto "controls nave" minmax(0, 1fr) / 22rem minmax(0, 1fr);
  height: 100dvh;
  background: var(--night);
  color: var(--vellum);
}

header, aside {
  padding-inline: 1.4rem;
  border-inline-end: 1px solid var(--rule);
  background: var(--wall);
}
header { grid-area: title; display: block; padding-top: 1.2rem }
h1 {
  margin: 0 0 0.4rem;
  color: var(--gold);
  font-size: 1.85rem;
  font-weight: 400;
  letter-spacing: 0;
}
header p { margin: 0; color: var(--faded); font-size: 0.95rem; line-height: 1.35 }

aside {
  grid-area: controls;
  display: flex;
  flex-direction: column;
  gap: 0.4rem;
  padding-block: 0.6rem 1rem;
  overflow-y: auto;
}

.invitations { display: grid; grid-template-columns: 1fr 1fr; gap: 0.5rem; margin-block: 0.2rem }

.nave { grid-area: nave; position: relative }

.beneath {
  grid-area: nave;
  z-index: 1;
  align-self: end;
  justify-self: center;
  display: flex;
  width: min(100%, 76rem);
  outline: none;
  overflow: hidden;
}

.beneath.open { height: var(--story-height) }

/* This width is also in stage/measuring.stet, which frames each scene. */
@media (width < 60rem) {
  main { --stage-height: min(100vw, 50svh); display: block; height: auto }
  header, aside { padding-inline: 1rem; border: 0 }
  header { padding-block: 0.8rem }

  /* The window stays in sight while the story and the filters scroll under it. */
  .nave { position: sticky; top: 0; z-index: 2; height: var(--stage-height) }
  .beneath.open { height: auto; scroll-margin-top: var(--stage-height) }

  /* A filter changes the height of the answer above it, and has to stay put while it's in use. */
  main:has(aside:focus-within) .beneath { overflow-anchor: none }

  /* Whatever takes the focus stops short of the window, with room for its ring. */
  .beneath :global(*), aside :global(*) { scroll-margin-top: calc(var(--stage-height) + 0.5rem) }
}
