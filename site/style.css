@import "stet/look";

@palette { color: #f3c24b }

:root {
  --night: #07060b;
  --wall: #100e16;
  --rule: #2b2633;
  --vellum: #ece2cd;
  --faded: #b0a693;
  --gold: #f3c24b;
  --blue: #8fb0ff;

  --radius: 3px;
  --font-size: 1rem;
  --font-sans: "Iowan Old Style", Palatino, "Palatino Linotype", "Liberation Serif", serif;
  --font-heading: var(--font-sans);
}

body { margin: 0; background: var(--night) }
