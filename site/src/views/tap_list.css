.taps { max-height: 14rem; container-type: inline-size }
.choice { display: flex; align-items: center; gap: 0.2rem }
.choice button {
  display: grid;
  flex: none;
  place-items: center;
  width: 1.6rem;
  height: 1.6rem;
  border: 1px solid var(--border);
  border-radius: 50%;
  color: var(--muted-foreground);
  font-size: 0.75rem;
  font-weight: 700;
}
.choice button:hover { border-color: var(--tint) }
.choice [aria-pressed="true"] {
  border-color: var(--tint);
  background: var(--tint);
  color: var(--on-tint);
}
.choice span { margin-inline-start: 0.4rem; color: var(--tint); font-weight: 600 }

@container (width < 23.5rem) {
  .choice span { display: none }
}
