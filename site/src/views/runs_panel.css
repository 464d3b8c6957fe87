.runs { display: grid; align-content: start; gap: 0.3rem }
.scroller { display: grid; grid-auto-rows: max-content; max-height: 15.5rem; overflow-y: auto }
.run {
  display: flex;
  flex-wrap: wrap;
  align-items: center;
  justify-content: start;
  gap: 0.2rem 0.75rem;
  padding: 0.25rem 0;
  outline-offset: -2px;
}
.when { color: var(--primary-text); font-variant-numeric: tabular-nums; text-decoration: underline }
.beads {
  display: flex;
  flex-wrap: wrap;
  gap: 0.25rem;
  padding: 0.3rem;
  border-radius: 1.2rem;
  background: var(--run);
  print-color-adjust: exact;
}
.beads i {
  display: grid;
  place-items: center;
  width: 1.5rem;
  height: 1.5rem;
  border-radius: 50%;
  background: var(--tint);
  color: var(--on-tint);
  font-size: 0.75rem;
  font-style: normal;
  font-weight: 700;
}
