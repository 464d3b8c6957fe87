.keypad { display: grid; grid-template-columns: 1fr 1fr; grid-auto-rows: 1fr; gap: 0.75rem }
button {
  position: relative;
  display: grid;
  grid-template-columns: 1fr auto;
  align-content: start;
  align-items: center;
  gap: 0.15rem;
  min-height: 8.25rem;
  padding: 0.8rem 0.95rem;
  overflow: hidden;
  border-radius: 1rem;
  background: var(--tint);
  box-shadow: 0 4px 0 color-mix(in oklab, var(--tint), #000 35%);
  color: var(--on-tint);
  text-align: start;
  touch-action: manipulation;
  user-select: none;
}
button:hover { filter: brightness(1.06) }
button:active { translate: 0 3px; box-shadow: none }
b, small { grid-column: 1 / -1; color: inherit }
b { margin-top: 0.6rem; font-size: 1.15rem; line-height: 1.2 }
small { line-height: 1.25 }
.keys { display: flex; align-items: center; gap: 0.35rem; font-size: 0.8rem }
kbd {
  min-width: 1.6rem;
  padding: 0.15rem;
  border: 1px solid currentColor;
  background: none;
  box-shadow: none;
  color: inherit;
  font: inherit;
  font-weight: 700;
  text-align: center;
}
.count { font-size: 1.5rem; font-weight: 600; font-variant-numeric: tabular-nums; line-height: 1 }

.flash {
  position: absolute;
  inset: 0;
  background: #fff;
  opacity: 0;
  animation: flash 0.45s ease-out;
}
@keyframes flash { from { opacity: 0.65 } }

/* Under the recording, the keypad stays on a screen that's too short for both. */
@media (width < 58rem) {
  .keypad { position: sticky; bottom: 0.75rem }
}

@media (width < 36rem) {
  button {
    grid-template-columns: auto 1fr;
    min-height: 4.25rem;
    align-content: center;
    gap: 0.6rem;
  }
  b { grid-column: auto; margin: 0; font-size: 1rem }
  .keys, small { display: none }
}
