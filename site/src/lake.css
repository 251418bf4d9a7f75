.lake {
  position: relative;
  isolation: isolate;
  flex: 1;
  min-height: 210px;
  user-select: none;
  -webkit-user-select: none;
}

.waters {
  --boat-width: clamp(48px, min(11vh, 9vw), 96px);
  position: absolute;
  inset: 0;
  max-width: 80rem;
  margin-inline: auto;
}

.crowded { --boat-width: clamp(48px, min(10vh, 5.8vw), 74px); }

.boat, .marker { position: absolute; translate: -50% -100%; }
.boat { width: var(--boat-width); transform-origin: 50% 100%; transition: margin-top 0.5s; }
.boat.left { --sail: var(--left); }
.boat.right { --sail: var(--right); }
.left .sailboat, .right .sailboat { scale: 1.18; }
.moored .sailboat { animation: bob 2.2s infinite alternate ease-in-out; }
@keyframes bob { from { rotate: -2deg; } to { rotate: 2deg; translate: 0 1.5px; } }

.marker {
  display: grid;
  place-content: center;
  width: calc(var(--boat-width) * 0.72);
  aspect-ratio: 1;
  border: 1.5px dashed #fff8;
  border-radius: 50%;
  color: #e4f4f4;
  font-size: calc(var(--boat-width) * 0.27);
  line-height: 1;
  text-align: center;
}

.marker small { color: inherit; font-size: 0.7em; }

.sailboat { display: block; width: 100%; overflow: visible; transform-origin: 50% 95%; transition: scale 0.15s; }
.mast { stroke: #5e422b; stroke-width: 2.4; stroke-linecap: round; }
.sail { fill: var(--sail, var(--paper)); }
.jib { opacity: 0.8; }
.hull, .pennant { fill: #d9553b; }
.stripe { stroke: var(--paper); stroke-width: 1.6; }
.ripple { stroke: #fff7; stroke-width: 2.5; stroke-linecap: round; }
text { fill: var(--ink); font-size: 24px; font-weight: 700; letter-spacing: -1px; text-anchor: middle; }

/* On a narrow screen, a large fleet moors in two rows. */
@variant two-row-fleet {
  .crowded { --boat-width: 42px; }
  .crowded .back-row { margin-top: -40px; }
}

@variant small-piers {
  .lake { min-height: 150px; }
}

@variant phone {
  .waters { --boat-width: 48px; inset-inline: 10px; }
  .crowded { --boat-width: 40px; }
  .crowded .back-row { margin-top: -46px; }

  /* A boat that's out is only scenery. Its marker has its number, and stays in front of it. */
  .boat:not(.moored) text { display: none; }
  .marker { z-index: 100; width: 32px; background: var(--deep-water); font-size: 13px; }
  .marker small { font-size: 11px; white-space: nowrap; }
}

@variant sideways-phone {
  .lake { min-height: 70px; }
  .crowded .back-row { margin-top: 0; }
}
