.pause { display: grid; gap: 0.9rem; width: min(100% - 1rem, 34rem); max-width: none; }
.pause > * { margin: 0; }
ul { display: grid; gap: 0.6rem; padding: 0; list-style: none; }
b { display: block; }
footer { display: flex; justify-content: space-between; }
