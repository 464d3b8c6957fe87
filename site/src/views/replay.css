.replay {
  display: grid;
  grid-template-columns: minmax(0, 1fr);
  gap: 0.8rem;
  width: min(46rem, 100vw - 1rem);
  max-width: none;
  padding: clamp(0.75rem, 3vw, 1.4rem);
  background: var(--sheet);
}
.replay > :global(*) { margin: 0 }
header { display: grid; gap: 0.35rem }
h2 { font-size: 1.35rem }
.note { display: grid; gap: 0.5rem }
.prompt { font-weight: 600 }
textarea { min-height: 3.6rem }
footer { display: flex; align-items: center; gap: 0.6rem }
.place { color: var(--muted-foreground); white-space: nowrap }
.end { margin-inline-start: auto }
