.practice {
  display: inline-block;
  padding: 0.2rem 0.7rem;
  border-radius: 1rem;
  background: var(--ink);
  color: var(--left);
  font: 700 0.9rem / 1.3 var(--font-sans);
}

.practice-bar {
  z-index: 1;
  display: flex;
  gap: 0.5rem;
  align-items: center;
  align-self: start;
  height: 2.4rem;
  margin: 0 0 -2.4rem max(1rem, 50% - 36rem);
}

.hint { border: 2px solid var(--ink); background: var(--paper); color: var(--ink); font-weight: 700; }
.hint:hover { background: var(--left); }

@variant phone {
  .practice-bar { margin-left: 0.6rem; }
}
