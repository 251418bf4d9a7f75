.boatyard { display: grid; gap: 0.9rem; width: min(100% - 1rem, 38rem); max-width: none; }
.boatyard > * { margin: 0; }
header { display: flex; align-items: center; justify-content: space-between; }
footer { display: flex; flex-wrap: wrap; gap: 0.4rem; }
footer .primary { flex: 1; }
h3 { font: 700 1rem var(--font-sans); }

.delivery {
  display: grid;
  grid-template-columns: 4.6rem 1fr;
  gap: 1rem;
  align-items: center;
  padding: 0.7rem 1rem;
  border-radius: var(--radius);
  background: var(--deep-water);
  color: var(--paper);
  --sail: var(--right);
}

.delivery p { margin: 0; color: inherit; }
.delivery b { display: block; font-size: 1.15rem; }
.choices { display: grid; grid-template-columns: repeat(auto-fill, minmax(4.2rem, 1fr)); gap: 0.4rem; }

.choice {
  display: block;
  padding: 0.4rem 0.45rem 0.25rem;
  border-radius: var(--radius);
  background: var(--water);
  text-align: center;
}

.choice small { color: var(--paper); }
.choice:hover { background: var(--deep-water); }
.choice[aria-pressed="true"] { background: var(--ink); --sail: var(--left); }

/* Every button shows without scrolling, even with Saturday's eleven sizes to choose from. */
@variant small-boatyard {
  .boatyard { gap: 0.6rem; max-height: calc(100dvh - 1rem); padding: 0.8rem; }
  h2 { font-size: 1.4rem; }
  .delivery { grid-template-columns: 2.8rem 1fr; gap: 0.7rem; padding: 0.4rem 0.7rem; }
  .delivery b { font-size: 1rem; }
  .choices { grid-template-columns: repeat(auto-fill, minmax(3.1rem, 1fr)); gap: 0.25rem; }
  .choice { padding-inline: 0.2rem; white-space: nowrap; }
}

@variant wide-boatyard {
  .boatyard { width: min(100% - 1rem, 42rem); }
}
