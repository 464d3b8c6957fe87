.progress { color: var(--foreground); font-weight: 600 }
ol { margin: 0; padding: 0; list-style: none }
ol:empty { display: none }
li {
  display: grid;
  grid-template-columns: auto minmax(0, 1fr);
  align-items: start;
  gap: clamp(0.6rem, 2vw, 1rem);
  margin: 0;
  padding-block: 0.7rem;
  border-top: 1px solid var(--border);
  break-inside: avoid;
}
li:last-child { padding-bottom: 0 }
li button { min-width: 5rem; font-variant-numeric: tabular-nums }
li div { display: grid; gap: 0.2rem }
.talked-over button { background: none; color: var(--primary-text) }
.talked-over h3 { color: var(--muted-foreground) }
q { font-family: var(--font-heading); font-size: 1.08rem; font-style: italic }
.written {
  margin-top: 0.3rem;
  padding: 0.45rem 0.7rem;
  border-radius: 0.5rem;
  background: var(--paper);
  overflow-wrap: anywhere;
  white-space: pre-wrap;
}
