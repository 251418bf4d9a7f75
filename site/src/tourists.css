.line { position: absolute; inset: 0; width: 100%; height: calc(100% - 12px); }
svg { overflow: visible; pointer-events: none; }

.tourist {
  transform: translate(var(--step, 0px), var(--depth, 0px)) scale(var(--figure-scale, 1));
  transition: transform 0.12s;
}

.behind { --depth: -6px; }
.legs { stroke: var(--ink); stroke-width: 3.4; stroke-linecap: round; }
.coat { fill: var(--coat); stroke: #0003; }
.face { fill: var(--skin); }
.hair { fill: var(--hair); }
.hat { fill: #fbe9b7; }

.coat-0 { --coat: #fff6e3; }
.coat-1 { --coat: #d9694f; }
.coat-2 { --coat: #5f86b5; }
.coat-3 { --coat: #7fae7a; }
.coat-4 { --coat: #a77ba8; }
.skin-0 { --skin: #f8d5b4; --hair: #b5651d; }
.skin-1 { --skin: #d9a06f; --hair: #3b2417; }
.skin-2 { --skin: #9b6442; --hair: #1d1512; }

.left { --step: -6px; --coat: var(--left); }
.right { --step: 6px; --coat: var(--right); }

.boarding .tourist { animation: board 0.5s ease-in forwards; }
.boarding .behind { animation-duration: 0.4s; }
@keyframes board { to { translate: calc(var(--step) * 5) -70px; scale: 0.6; opacity: 0; } }

@variant small-piers {
  .line { height: calc(100% - 15px); }
  .tourist { --figure-scale: 0.68; }
  .behind { --depth: -9px; }
  .left { --step: -3px; }
  .right { --step: 3px; }
}
