@import "stet/look";

/* Tailwind is only here to give the layouts their names, so it adds no rules of its own. */
@import "tailwindcss/utilities" source(none);
@import "./layouts.css";

@palette { color: #14687a }

:root {
  --font-heading: "Iowan Old Style", "Palatino Linotype", Palatino, "Liberation Serif", serif;
  --radius: 12px;
  --ink: #12303c;
  --paper: #fff8e9;
  --water: #1c7385;
  --deep-water: #10495b;
  --alarm: #c9321f;
  --lilac: #c8bfe7;

  /* The two sides of a cut, and the boats that they board. */
  --left: #ffc93c;
  --right: #7ff0d4;
}

body { margin: 0; background: var(--deep-water); }

main {
  position: relative;
  display: flex;
  flex-direction: column;
  min-height: 100dvh;
  overflow-x: clip;
  background: linear-gradient(var(--water) calc(100% - 23rem), var(--deep-water));
  color: var(--ink);
  font-variant-numeric: lining-nums tabular-nums;
  outline: none;
}

main.over { background: linear-gradient(var(--sky) 5rem, var(--glow) 19rem, var(--water) 0, var(--deep-water)); }

.on-tuesday { --sky: #bfe2ea; --glow: #ffeccb; --sun: 130px 56px; }
.on-wednesday { --sky: #a9dbf2; --glow: #e9f7f3; --sun: 70px 38px; }
.on-thursday { --sky: #cfd6ee; --glow: #f6e9ef; --sun: -50px 36px; }
.on-friday { --sky: #b7e3d8; --glow: #fbf3bd; --sun: -240px 40px; }
.on-saturday { --sky: #f7dca4; --glow: #ffc48f; --sun: -70px 58px; }
.on-sunday { --sky: #dcb8d6; --glow: #ffab85; --sun: 80px 80px; }

h2 { margin: 0; font: italic 700 1.9rem / 1.2 var(--font-heading); }
dialog > h2:has(+ p) { margin-bottom: 1rem; }
dialog { background: var(--paper); color: var(--ink); }
.toasts { --toasts-inset: 4.2rem 1rem auto auto; }
.over .toasts { --toasts-inset: auto 1rem 1rem auto; }

/* On the pause screen, a notice goes between the first rule and the buttons. */
main:has(.pause):not(:has(.confirm)) .toasts { --toasts-inset: 47% 0.4rem auto auto; }

/* A review says who gave up, and the notices of that would cover its rows or its buttons. */
main:has(.review) .toasts { visibility: hidden; }

@variant small-piers {
  /* There's only room for the newest notice, over the scenery. */
  .toasts { --toasts-inset: 4.2rem 0.4rem auto auto; gap: 0; }
  .toast { padding-block: 0.2rem; font-size: 0.8rem; }
  .toast:not(:last-child) { position: absolute; opacity: 0; pointer-events: none; }
}

/* Where a notice is as wide as the window, it goes below a practice week's Hint button. */
@variant full-width-notices {
  main:has(.practice-bar) .toasts { --toasts-inset: 6.2rem 0.4rem auto auto; }
}

@variant sideways-phone {
  .toasts { --toasts-inset: 2.5rem 0.4rem auto auto; }
}

@media (prefers-reduced-motion: reduce) {
  *, ::backdrop { animation: none !important; transition: none !important; }
}
