.transport {
  display: flex;
  flex-wrap: wrap;
  align-items: center;
  gap: 0.4rem;
  font-variant-numeric: tabular-nums;
}
.play { min-width: 6rem }
input { flex: 1; width: auto; min-width: 5rem }
.speed { width: 3.4rem; padding-inline: 0 }
.clock { font-weight: 600 }

@media (width < 36rem) {
  input { flex-basis: 100%; order: 1 }
  .clock { margin-inline-start: auto }
  .total { display: none }
}
