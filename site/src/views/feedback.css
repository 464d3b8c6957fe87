.controls, .sheet { box-sizing: border-box; width: min(46rem, 100%); margin-inline: auto }
.controls { justify-content: end }
.empty, .sheet { overflow-wrap: anywhere }
.empty a { white-space: normal }
.sheet {
  padding: clamp(1rem, 5vw, 2.75rem);
  border: 1px solid var(--border);
  border-radius: 1rem;
  background: var(--sheet);
  font-size: 1.05rem;
}
.draft {
  margin-bottom: 1.25rem;
  padding: 0.6rem 0.9rem;
  border: 2px dashed currentColor;
  border-radius: 0.6rem;
  background: var(--run);
  font-weight: 600;
}
h2 { font-size: clamp(1.4rem, 5vw, 1.9rem) }
h3 { margin-bottom: 0.4rem; font-size: 1.15rem; break-after: avoid }
section { margin-top: 1.25rem; padding-top: 1rem; border-top: 1px solid var(--border) }
section p + p { margin-top: 0.3rem }
ul { margin: 0.6rem 0 0; padding: 0; list-style: none }
li { margin: 0; padding-block: 0.15rem }
b { font-variant-numeric: tabular-nums }

.topic-counts ul { display: grid; grid-template-columns: repeat(4, 1fr); gap: 0.5rem 1rem }
.topic-counts b { display: block; font-family: var(--font-heading); font-size: 2rem; line-height: 1.1 }
:is(.topic-notes, .topic-remarks) li { display: flex; gap: 0.5rem }
:is(.topic-notes, .topic-remarks) b { flex: none; min-width: 2.6rem }
.topic-notes li { padding-block: 0.35rem }
.topic-notes span { min-width: 0; white-space: pre-wrap }
.topic-remarks ul { columns: 12rem }
.topic-remarks li, .topic-counts, .topic-left_out { break-inside: avoid }

@media (width < 36rem) {
  .topic-counts ul { grid-template-columns: 1fr 1fr }
}

@media print {
  .controls, .empty a { display: none }
  .sheet { width: auto; padding: 0; border: 0; background: none; font-size: 11pt }
  .sheet, .sheet p { color: black }
  .draft { background: none }
  section { margin-top: 0.7rem; padding-top: 0.6rem }
}
