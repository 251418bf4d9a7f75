.pause { display: grid; gap: 0.9rem; width: min(100% - 1rem, 42rem); max-width: none; }
.pause > * { margin: 0; }
ul { display: grid; gap: 0.6rem; padding: 0; list-style: none; }
b { display: block; }
footer { display: flex; flex-wrap: wrap; gap: 0.4rem; justify-content: space-between; }
.key-list { display: grid; grid-template-columns: repeat(auto-fit, minmax(8rem, 1fr)); gap: 0 1.5rem; }

@media (width < 560px) {
  footer button { flex: auto; }
}
