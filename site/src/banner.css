header {
  display: flex;
  flex-wrap: wrap;
  gap: 0 2rem;
  align-items: center;
  justify-content: space-between;
  padding: 0.5rem max(1rem, 50% - 36rem) 0;
  background: var(--sky);
}

h1 { margin: 0; font: italic 700 1.7rem / 1.3 var(--font-heading); }
p { display: flex; gap: 0.35rem; align-items: baseline; margin: 0; }
b { font-size: 1.15rem; }
small { color: inherit; }

.score { display: flex; gap: 1.6rem; align-items: center; white-space: nowrap; }
.controls { display: flex; gap: 0.1rem; align-items: center; }
.controls button { color: var(--ink); }
.controls label { margin: 0 0.5rem 0 0; }

.stars { display: inline-flex; gap: 1px; font-size: 1.2rem; }
.star { display: flex; opacity: 0.4; transition: opacity 0.5s; }
.star.kept { opacity: 1; }
.star.kept :global(svg) { fill: var(--left); }

@variant two-row-banner {
  header { column-gap: 0; }
  .score { order: 1; width: 100%; gap: 0; justify-content: space-between; }
}

@variant phone {
  header { padding-inline: 0.6rem; }
  h1, b, .stars { font-size: 1rem; }
}

@variant narrowest-phone {
  .day small { display: none; }
}

@variant sideways-phone {
  header { flex-wrap: nowrap; gap: 1.5rem; padding-top: 0; }
  h1 { position: absolute; clip-path: inset(50%); }
  .score { order: 0; }
  .controls { flex: none; }
}
