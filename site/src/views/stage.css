.stopwatch { display: grid; place-content: center; justify-items: center; gap: 0.75rem; min-height: 18rem; padding: 1.25rem; border-radius: var(--radius); background: var(--muted); text-align: center }
.stopwatch b { font-size: 3.5rem; font-variant-numeric: tabular-nums; line-height: 1 }
.stopwatch p { max-width: 30rem; color: var(--muted-foreground) }
