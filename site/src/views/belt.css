.belt {
  display: grid;
  gap: 0.75rem;
}

.stage {
  position: relative;
  display: grid;
  place-items: center;
  height: clamp(20rem, 100dvh - 14.5rem, 34rem);
  overflow: hidden;
  border-radius: var(--radius-panel);
  color: #eaf3ec;
  background: var(--belt);
  container-type: size;
  isolation: isolate;
}

/* The rollers, and then the lamp's pool of light over them. */
.stage::before,
.stage::after {
  content: "";
  position: absolute;
  inset: 0;
  z-index: -1;
}

.stage::before {
  background: linear-gradient(#081a16, #1c4238 18%, #33695a 38%, #1c4238 66%, #0c241e 92%, #04100d) 0 50% / 100% 4.5rem;
}

.stage::after {
  background: radial-gradient(ellipse at center, rgb(255 226 170 / 0.1), rgb(5 20 16 / 0.45) 45%, rgb(5 20 16 / 0.88) 90%);
}

.fruit { width: min(100cqh - 3rem, 100cqw - 1rem, 30rem) }

.crate {
  position: absolute;
  inset: 0.9rem 1.1rem auto;
  display: flex;
  align-items: center;
  justify-content: space-between;
  gap: 0.75rem;
  pointer-events: none;
}

.crate p { margin: 0; white-space: nowrap }

.pips {
  display: grid;
  grid-template-columns: repeat(10, 0.7rem);
  gap: 0.25rem;
}

.pips i {
  aspect-ratio: 1;
  border-radius: 50%;
  background: rgb(255 255 255 / 0.14);
}

.pips .right { background: #ffa02e }
.pips .wrong { background: none; box-shadow: inset 0 0 0 2px #f4e9d8 }

.hint,
.rollers {
  position: absolute;
  bottom: 0.8rem;
  margin: 0;
  font-size: 0.85rem;
  color: #bcd2c8;
}

.crate-done { position: absolute; bottom: 0.6rem; left: 0.8rem }
.hint { left: 1.1rem; pointer-events: none }

.rollers {
  right: 1.1rem;
  display: flex;
  align-items: center;
  gap: 0.3rem;
  width: auto;
}

.rollers:hover { color: white }

.bins {
  display: grid;
  grid-template-columns: repeat(3, 1fr);
  gap: 0.75rem;
}

.bin {
  position: relative;
  display: grid;
  justify-items: center;
  padding: 1rem 0.5rem 0.9rem;
  border-radius: 0.4rem 0.4rem var(--radius-panel) var(--radius-panel);
  color: white;
  background: var(--grade-fill);
  box-shadow: inset 0 0.4rem 0 rgb(0 0 0 / 0.22);
  text-align: center;
  touch-action: manipulation;
  transition: transform 80ms, filter 80ms;
}

.bin:hover { filter: brightness(1.12) }
.bin:active { transform: translateY(2px) }
.bin strong { font: 700 1.5rem/1.3 var(--font-heading) }
.bin small { color: inherit }

.bin :global(kbd) { color: inherit }

.bin :global(kbd.shortcut) {
  position: absolute;
  top: 0.9rem;
  left: 0.7rem;
}

@media (max-width: 40rem) {
  .stage { height: clamp(18rem, 100dvh - 22rem, 100vw) }
  .bins { gap: 0.4rem }
  .bin strong { font-size: 1.25rem }
  .bin small, .bin :global(kbd.shortcut) { display: none }
  .hint, .rollers { font-size: 0.75rem }
}
