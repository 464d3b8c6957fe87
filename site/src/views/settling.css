.settling { display: grid; gap: 0.35rem }
.standing { display: flex; align-items: center; justify-content: space-between; gap: 0.5rem }
.standing button { flex: none }
.ways { display: flex; flex-wrap: wrap; gap: 0.35rem }
.ways button {
  flex: auto;
  padding-inline: 0.6rem;
  background: none;
  box-shadow: inset 0 0 0 1px var(--border);
}
.ways button[aria-pressed="true"] {
  background: color-mix(in oklab, var(--primary) 12%, transparent);
  color: inherit;
  box-shadow: inset 0 0 0 2px var(--primary);
}
.decision { display: flex; flex-wrap: wrap; align-items: center; gap: 0.1rem 0.45rem }
.clash { color: var(--dispute); font-weight: 600 }
b { font-weight: 600 }
