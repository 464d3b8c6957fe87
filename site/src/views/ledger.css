.timed { display: inline-flex; align-items: center; gap: 0.5rem }
time { min-width: 3.2rem; color: var(--muted-foreground); font-variant-numeric: tabular-nums }
.disputed { color: var(--dispute); font-weight: 600 }
