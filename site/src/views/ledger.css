.timed { display: inline-flex; align-items: center; gap: 0.5rem; vertical-align: middle }
time { min-width: 3.2rem; color: var(--muted-foreground); font-variant-numeric: tabular-nums }
.disputed { color: var(--dispute); font-weight: 600 }

@media (width < 40rem) {
  time:empty { display: none }
}
