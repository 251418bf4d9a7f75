.shore { position: absolute; inset: 0; width: 100%; height: 100%; }

/* Boats are stacked by how far down the lake they are, so some pass behind the island. */
.island { position: absolute; z-index: 53; top: 19%; left: 50%; height: 36%; translate: -50%; }

.high-sky { stop-color: var(--sky); }
.low-sky { stop-color: var(--glow); }
.far-water { stop-color: color-mix(in srgb, var(--glow) 35%, #3fa3b0); }
.near-water { stop-color: var(--water); }

.sun { fill: #fffbe6; stroke: #fff5; stroke-width: 16; translate: var(--sun); }
.cloud { stroke: #fff; stroke-width: 12; stroke-linecap: round; opacity: 0.65; }
.peaks { fill: color-mix(in srgb, var(--sky) 42%, #56799b); }
.snow, .tower { fill: var(--paper); }
.hills { fill: color-mix(in srgb, var(--glow) 18%, #42826c); }
.pine { fill: #275e52; }
.glint { stroke: #fff3; stroke-width: 1.6; stroke-linecap: round; }

.surf { fill: #fff4; }
.sand { fill: #e6d3a3; }
.grass { fill: #7aa864; }
.paint { fill: #d9553b; }
.lamp { fill: var(--left); }
