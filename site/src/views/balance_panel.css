.weighing { display: grid; align-content: start; gap: 0.6rem; text-align: center }
.weights b { white-space: nowrap; color: var(--tint) }

svg { width: min(16rem, 100%); margin-inline: auto; overflow: visible }
.pivot { fill: var(--muted-foreground); opacity: 0.45 }
.beam line { stroke: var(--foreground); stroke-width: 5; stroke-linecap: round }
.beam circle { fill: var(--tint) }
.beam text {
  fill: var(--on-tint);
  font-size: 16px;
  font-weight: 700;
  text-anchor: middle;
  dominant-baseline: central;
}

.mix { display: flex; gap: 2px; overflow: hidden; border-radius: 0.5rem; print-color-adjust: exact }
.mix span {
  flex-basis: 0;
  padding: 0.25rem;
  background: var(--tint);
  color: var(--on-tint);
  font-size: 0.8rem;
  font-weight: 700;
  white-space: nowrap;
}
