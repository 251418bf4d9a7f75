figure { margin: 0; }
svg { display: block; width: 100%; overflow: visible; }
text { font-size: 15px; text-anchor: middle; dominant-baseline: central; }

.axes path { stroke: #12303c14; }
.axes text { fill: #4d6670; }

.wake polyline { fill: none; stroke: #1c738550; stroke-width: 1.2; }
.wake path { fill: var(--ink); }
.wake text { fill: white; font-weight: 700; }
.lit polyline { stroke: #e9a400; stroke-width: 3.5; }
.lit path { fill: var(--left); }
.lit text { fill: var(--ink); }

.used { --dot: var(--water); }
.costly { --dot: #f0764a; }
.dot { fill: var(--dot, var(--paper)); stroke: var(--water); stroke-width: 1.3; outline: none; }
.dot:hover, .dot:focus { stroke: var(--ink); stroke-width: 3.5; }

figcaption { text-align: center; }
.reading { margin: 0.6rem 0 0.3rem; color: var(--ink); font: 1.2rem / 1.25 var(--font-heading); }
.legend { display: flex; flex-wrap: wrap; gap: 0 1.4rem; justify-content: center; margin: 0; padding: 0; }
.legend li { display: flex; gap: 0.4rem; align-items: center; margin: 0; }

.legend li::before {
  content: "";
  width: 0.75rem;
  height: 0.75rem;
  border: 1px solid var(--water);
  border-radius: 50%;
  background: var(--dot);
}

@variant narrow-plot {
  text { font-size: 23px; }
  .reading { min-height: 2.5em; font-size: 1rem; }
}
