.crowd {
  position: relative;
  flex: 1;
  border-radius: 10px;
  cursor: col-resize;
  touch-action: none;
  -webkit-tap-highlight-color: transparent;
}

.crowd:focus-visible { outline: 2px solid #fff9; outline-offset: -3px; box-shadow: none; }
.crowd > svg { position: absolute; inset: 0; width: 100%; height: calc(100% - 12px); }
svg { overflow: visible; pointer-events: none; }

.refused { animation: shake 0.3s; }
@keyframes shake { 25% { translate: -6px; } 75% { translate: 6px; } }

.tourist {
  transform: translate(var(--step, 0px), var(--depth, 0px)) scale(var(--figure-scale, 1));
  transition: transform 0.12s;
}

.behind { --depth: -6px; }
.legs { stroke: var(--ink); stroke-width: 3.4; stroke-linecap: round; }
.coat { fill: var(--coat); stroke: #0003; }
.face { fill: var(--skin); }
.hair { fill: var(--hair); }
.hat { fill: #fbe9b7; }

.coat-0 { --coat: #fff6e3; }
.coat-1 { --coat: #d9694f; }
.coat-2 { --coat: #5f86b5; }
.coat-3 { --coat: #7fae7a; }
.coat-4 { --coat: #a77ba8; }
.skin-0 { --skin: #f8d5b4; --hair: #b5651d; }
.skin-1 { --skin: #d9a06f; --hair: #3b2417; }
.skin-2 { --skin: #9b6442; --hair: #1d1512; }

.left { --step: -6px; --coat: var(--left); }
.right { --step: 6px; --coat: var(--right); }

.blade {
  position: absolute;
  z-index: 2;
  bottom: 2px;
  height: 78px;
  margin-left: -1px;
  border-left: 2px dashed white;
  pointer-events: none;
}

.count {
  position: absolute;
  top: -2px;
  min-width: 2.2rem;
  border-radius: 1rem;
  background: var(--ink);
  color: #c5d6da;
  font-size: 1.05rem;
  line-height: 1.5rem;
  text-align: center;
}

.count:first-child { right: 8px; --side: var(--left); }
.count:last-child { left: 6px; --side: var(--right); }
.count.ready { background: var(--side); color: var(--ink); }
.count.away { outline: 2px dotted var(--side); outline-offset: -2px; }

@media (width < 700px) {
  .tourist { --figure-scale: 0.68; }
  .behind { --depth: -9px; }
  .left { --step: -3px; }
  .right { --step: 3px; }
}
