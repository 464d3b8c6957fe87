.coding {
  display: grid;
  grid-template-columns: minmax(0, 7fr) minmax(0, 4.4fr);
  align-items: start;
  gap: 1.25rem;
}
h2 { overflow-wrap: anywhere }
.finished {
  display: flex;
  flex-wrap: wrap;
  align-items: center;
  justify-content: center;
  gap: 0.5rem 1rem;
}
.hints {
  display: flex;
  flex-wrap: wrap;
  justify-content: center;
  gap: 0.4rem 1.5rem;
  color: var(--muted-foreground);
  font-size: 0.85rem;
}
.hints span { display: flex; align-items: center; gap: 0.35rem }

@media (width < 58rem) {
  .coding { grid-template-columns: minmax(0, 1fr); gap: 0.75rem }
  .hints { display: none }
}
