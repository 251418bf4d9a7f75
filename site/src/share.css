.share { display: flex; flex-wrap: wrap; gap: 0.4rem 0.8rem; align-items: center; }
[role=status] { color: var(--water); font-weight: 700; }
label { flex-basis: 100%; min-width: 0; }
textarea { min-height: 0; overflow-wrap: anywhere; resize: none; }
