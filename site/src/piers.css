.piers {
  --pier-height: clamp(62px, 9.4vh, 92px);
  width: min(100%, 74rem);
  margin-inline: auto;
  padding: 0 1rem 0.9rem;
  outline: none;
  user-select: none;
  -webkit-user-select: none;
}

.advice {
  display: grid;
  place-items: center;
  height: 2.6rem;

  /* A cut's counts stand 82 pixels above the foot of their pier. */
  margin: 0 0 max(0.5rem, 82px - var(--pier-height));
  color: var(--paper);
  font: 1.25rem / 1.15 var(--font-heading);
  text-align: center;
}

.pier { position: relative; height: var(--pier-height); }

/* The planks, and then the posts that they stand on. */
.pier::before {
  content: "";
  position: absolute;
  inset: auto 0 6px;
  height: 20px;
  border-radius: 3px;
  background: repeating-linear-gradient(100deg, #d8b07c 0 22px, #b98f5c 23px 24px, #d8b07c 25px);
  box-shadow: 0 4px 0 #8a6340, 0 9px 0 #0002;
}

.pier::after {
  content: "";
  position: absolute;
  inset: auto 3% -6px;
  height: 8px;
  background: linear-gradient(90deg, #5e422b 9px, transparent 0) 0 0 / calc(20% - 1.8px);
}

.queue {
  position: relative;
  z-index: 1;
  display: flex;
  gap: 1.2rem;
  height: 100%;
  padding-inline: 0.8rem;
  animation: arrive 0.35s ease-out;
}

/* This covers the part of the pier between a queue's sign and its tag. */
.departure { position: absolute; z-index: 1; inset: 0 10rem 0 5.4rem; display: flex; pointer-events: none; }

@keyframes arrive { from { opacity: 0; } }

.sign {
  position: relative;
  display: grid;
  place-items: center;
  align-self: end;
  width: 3.4rem;
  aspect-ratio: 1;
  margin-bottom: 9px;
  border-radius: 50%;
  background: var(--paper);
  box-shadow: 0 2px 3px #0004;
}

.sign svg { position: absolute; inset: 0; rotate: -90deg; }
.size { font-size: 1.45rem; }
.patience { fill: none; stroke: #2f9e7f; stroke-width: 4; }
.restless .patience { stroke: var(--alarm); }
.warned .patience { stroke: white; }
.restless { animation: fidget 0.4s infinite alternate ease-in-out; }
@keyframes fidget { to { scale: 1.1; } }

.tag {
  display: flex;
  gap: 0.3em;
  align-items: center;
  justify-content: center;
  align-self: end;
  width: 8rem;
  margin: 0 0 15px;
  padding: 0.15rem 0.7rem;
  border-radius: 1rem;
  background: var(--paper);
  box-shadow: 0 2px 3px #0004;
  font-size: 0.9rem;
  font-weight: 700;
  white-space: nowrap;
  pointer-events: none;
}

.tag.no-pair { background: var(--ink); color: var(--paper); }
.warned .tag, .warned .sign { background: var(--alarm); color: white; }
.warned { border-radius: 10px; background: linear-gradient(transparent 10%, #ff5a3c80); }
.stuck .patience { stroke: var(--ink); }
.stuck .tag, .stuck .sign { background: var(--lilac); color: var(--ink); }
.stuck { background: linear-gradient(transparent 10%, color-mix(in srgb, var(--lilac) 35%, transparent)); }

/* A pier's counts, sign and tag all keep within its own height, so that they cover no other's. */
@variant small-piers {
  .piers { --pier-height: 66px; padding: 0 0.4rem 0.7rem; }
  .advice { height: auto; min-height: 3.3rem; margin: 0; font-size: 0.9rem; }
  .queue { gap: 0.6rem; padding-inline: 0.2rem 1.4rem; }
  .departure { inset-inline: 3.5rem 1.4rem; }
  .sign { width: 2.7rem; margin-bottom: 1px; }
  .size { font-size: 1.1rem; }
  .tag { position: absolute; right: 4px; bottom: 0; width: auto; margin: 0; padding-block: 0; font-size: 0.75rem; line-height: 1rem; }
}

@variant paired-piers {
  .piers { display: grid; grid-template-columns: 1fr 1fr; column-gap: 0.6rem; }
  .advice { grid-column: span 2; min-height: 2.3rem; }
}

@variant short-laptop {
  .piers { column-gap: 1.5rem; padding-inline: 1rem; }
  .advice { min-height: 2.6rem; font-size: 1.25rem; }
}
