.timed { display: inline-flex; align-items: center; gap: 0.5rem; vertical-align: middle }
time { min-width: 3.2rem; color: var(--muted-foreground); font-variant-numeric: tabular-nums }
.disputed { color: var(--dispute); font-weight: 600 }

@media (width < 40rem) {
  .timed { flex-direction: column; align-items: start; gap: 0.1rem }
  time:empty { display: none }
}
