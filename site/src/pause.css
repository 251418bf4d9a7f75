.pause {
  display: flex;
  flex-direction: column;
  gap: 0.9rem;
  width: min(100% - 1rem, 42rem);
  max-width: none;
  padding-bottom: 0;
}

.pause > * { flex: none; margin: 0; }

/* The rules scroll behind this, so that focusing its button doesn't scroll them to their end. */
.foot {
  position: sticky;
  bottom: 0;
  display: grid;
  gap: 0.9rem;
  padding-block: 0.9rem 1.5rem;
  border-top: 1px solid #12303c33;
  background: var(--paper);
}

ul { display: grid; gap: 0.6rem; padding: 0; list-style: none; }
b { display: block; }
footer { display: flex; flex-wrap: wrap; gap: 0.4rem; justify-content: space-between; }
.key-list { display: grid; grid-template-columns: repeat(auto-fit, minmax(8rem, 1fr)); gap: 0 1.5rem; }

@variant phone {
  .foot { gap: 0.5rem; padding-block: 0.5rem 0.8rem; }
}

@variant upright-phone {
  footer button { flex: auto; }
}
