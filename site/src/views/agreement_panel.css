p { color: var(--muted-foreground) }
.kappa { display: flex; flex-wrap: wrap; align-items: baseline; gap: 0.2rem 0.8rem }
.kappa b { font-family: var(--font-heading); font-size: 3rem; font-weight: 600; line-height: 1 }
.kappa span { color: var(--primary-text); font-size: 1.15rem; font-weight: 600 }

.bars {
  display: grid;
  grid-template-columns: auto 1fr auto;
  align-items: center;
  gap: 0.4rem 0.75rem;
}
.bars b { text-align: end }
.meter { height: 0.7rem; overflow: hidden; border-radius: 1rem; background: var(--muted) }
.meter i { display: block; height: 100%; background: var(--primary); print-color-adjust: exact }
.meter .chance { background: var(--muted-foreground); opacity: 0.6 }

.matrix :global(:is(th, td)) { padding-inline: 0.15rem }
.matrix :global(:is(th, td):not(:first-child)) { text-align: center }
.matrix :global(th:first-child) { white-space: normal }
.cell {
  display: inline-grid;
  place-items: center;
  min-width: 1.9rem;
  height: 1.9rem;
  border-radius: 0.45rem;
  background: var(--dispute);
  color: var(--on-tint);
  font-weight: 700;
}
.agreed {
  background: color-mix(in oklab, var(--primary) 18%, transparent);
  color: var(--foreground);
}
.lone { border: 1.5px dashed var(--foreground); background: none; color: var(--foreground) }
.zero { border: 0; background: none; color: var(--muted-foreground); font-weight: 400 }
