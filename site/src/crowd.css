.crowd {
  position: relative;
  flex: 1;
  border-radius: 10px;
  cursor: col-resize;
  touch-action: none;
  -webkit-tap-highlight-color: transparent;
}

.crowd:focus-visible { outline: 2px solid #fff9; outline-offset: -3px; box-shadow: none; }
.leaving { position: relative; flex: 1; }

.refused { animation: shake 0.3s; }
@keyframes shake { 25% { translate: -6px; } 75% { translate: 6px; } }

.blade {
  position: absolute;
  z-index: 2;
  bottom: 2px;
  height: 78px;
  margin-left: -1px;
  border-left: 2px dashed white;
  pointer-events: none;
}

.count {
  position: absolute;
  top: -2px;
  min-width: 2.2rem;
  border-radius: 1rem;
  background: var(--ink);
  color: #c5d6da;
  font-size: 1.05rem;
  line-height: 1.5rem;
  text-align: center;
}

.count:first-child { right: 8px; --side: var(--left); }
.count:last-child { left: 6px; --side: var(--right); }
.count.ready { background: var(--side); color: var(--ink); }
.count.away { outline: 2px dotted var(--side); outline-offset: -2px; }

@variant small-piers {
  .blade { top: 3px; bottom: 16px; height: auto; }
  .count { min-width: 1.6rem; font-size: 0.95rem; line-height: 18px; }
  .count:first-child { right: 4px; }
  .count:last-child { left: 2px; }
}
