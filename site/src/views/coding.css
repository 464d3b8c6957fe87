.coding { display: grid; grid-template-columns: minmax(0, 7fr) minmax(0, 4.4fr); align-items: start; gap: 1.25rem }
h2 { overflow-wrap: anywhere }

@media (width < 58rem) {
  .coding { grid-template-columns: minmax(0, 1fr); gap: 0.75rem }
}
