@import "stet/look";

@palette { color: #14687a }

:root {
  --font-heading: "Iowan Old Style", "Palatino Linotype", Palatino, "Liberation Serif", serif;
  --radius: 12px;
  --ink: #12303c;
  --paper: #fff8e9;
  --water: #1c7385;
  --deep-water: #10495b;
  --alarm: #c9321f;

  /* The two sides of a cut, and the boats that they board. */
  --left: #ffc93c;
  --right: #7ff0d4;
}

body { margin: 0; background: var(--deep-water); }

main {
  position: relative;
  display: flex;
  flex-direction: column;
  min-height: 100dvh;
  overflow-x: clip;
  background: linear-gradient(var(--water) 55%, var(--deep-water));
  color: var(--ink);
  font-variant-numeric: lining-nums tabular-nums;
  outline: none;
}

.toasts { --toasts-inset: 4.2rem 1rem auto auto; }

@media (prefers-reduced-motion: reduce) {
  *, ::backdrop { animation: none !important; transition: none !important; }
}
