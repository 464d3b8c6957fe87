.sides {
  display: grid;
  grid-template-columns: minmax(0, 7fr) minmax(0, 5fr);
  align-items: start;
  gap: 1.25rem;
}
.side { display: grid; grid-template-columns: minmax(0, 1fr); gap: 1.25rem }

@media (width < 62rem) {
  .sides { grid-template-columns: minmax(0, 1fr) }
}
