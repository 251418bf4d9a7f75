/* Only the table scrolls, so the verdict and the buttons stay in view. */
.review {
  display: flex;
  flex-direction: column;
  gap: 0.8rem;
  width: min(100% - 1rem, 38rem);
  max-width: none;
  max-height: calc(100dvh - 1rem);
  --background: var(--paper);
  --card: var(--paper);
}

.review > * { margin: 0; }
header { display: flex; flex-wrap: wrap; gap: 0.2rem 1rem; align-items: baseline; justify-content: space-between; }
.verdict { margin: 0; color: var(--water); font-weight: 700; }
footer { display: flex; justify-content: space-between; }

.parties { min-height: 0; margin-inline: 0; }
.parties :global(table) { min-width: 0; table-layout: auto; }
.parties :global(:is(th, th *, td:nth-child(3))) { white-space: normal; }
small { display: block; color: #4d6670; font-size: inherit; font-style: italic; }
.sum { white-space: nowrap; }
.wrong-turn { padding: 0.1em 0.6em; border-radius: 1rem; background: var(--alarm); color: white; white-space: nowrap; }

@variant phone {
  .review { gap: 0.5rem; padding: 0.7rem; }
  h2 { font-size: 1.4rem; }
  .parties :global(table) { font-size: 0.8rem; }
  .parties :global(:is(th, td)) { height: auto; padding: 0.35rem 0.3rem; }
}
