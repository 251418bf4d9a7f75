.road {
  display: flex;
  gap: 1.6rem;
  align-items: center;
  height: 4.2rem;
  padding-inline: max(1rem, 50% - 36rem);
  overflow: hidden;
  border-top: 6px solid #7aa864;
  background: #37434b;
  box-shadow: 0 -5px 0 #e6d3a3;
  white-space: nowrap;
}

p { flex: none; margin: 0; color: var(--paper); font: italic 1.1rem var(--font-heading); }

.coach {
  position: relative;
  display: flex;
  flex: none;
  gap: 4px;
  align-items: center;
  margin-bottom: 6px;
  padding: 5px 8px 12px;
  border-radius: 18px 8px 5px 6px;
  background: linear-gradient(#f4e6c4 78%, #d9694f 0);
  animation: drive-up 0.7s ease-out;
}

@keyframes drive-up { from { translate: 60vw; } }

/* The wheels. */
.coach::before, .coach::after {
  content: "";
  position: absolute;
  bottom: -7px;
  width: 16px;
  height: 16px;
  border-radius: 50%;
  background: radial-gradient(#c8cfd2 28%, #11181c 34%);
}

.coach::before { left: 20px; }
.coach::after { right: 20px; }
.due { width: 3.3rem; font-size: 0.82rem; font-weight: 700; text-align: center; }

b {
  position: relative;
  width: 2rem;
  border-radius: 4px;
  background: var(--ink);
  color: white;
  line-height: 1.55rem;
  text-align: center;
}

.warned { background: var(--alarm); }
.warned.stuck { background: var(--lilac); color: var(--ink); }

/* The sign hangs under the seat, so that marking a party moves nothing. */
.mark {
  position: absolute;
  z-index: 1;
  top: calc(100% - 3px);
  left: 50%;
  display: flex;
  padding: 2px 3px 3px;
  border-radius: 0 0 6px 6px;
  background: inherit;
  font-size: 0.9rem;
  translate: -50%;
}

@variant phone {
  .road { gap: 0.8rem; height: 3.4rem; padding-inline: 0.5rem; border-top-width: 3px; }
  p { font-size: 1rem; }
  .coach { margin-bottom: 5px; padding: 3px 6px 10px; }
  .coach:nth-of-type(n + 3) { display: none; }
  b { width: 1.8rem; line-height: 1.4rem; }
}

/* Upright, the two coaches take a lane each. */
@variant upright-phone {
  .road { display: grid; grid-template: 1fr 1fr / 4.8rem auto; gap: 0 0.5rem; height: 6rem; justify-items: start; }
  p { grid-row: span 2; white-space: normal; }
}
