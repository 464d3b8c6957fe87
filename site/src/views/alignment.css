.pair { display: flex; align-items: center; gap: 0.6rem; max-width: 100% }
.pair select {
  width: auto;
  min-width: 0;
  max-width: 14rem;
  font-weight: 600;
  text-overflow: ellipsis;
}
.tolerance {
  display: flex;
  flex: 0 1 24rem;
  align-items: center;
  gap: 0.75rem;
  font-variant-numeric: tabular-nums;
}
.tolerance span { flex: none; min-width: 11.5em }
.tolerance input { flex: 1; min-width: 0 }

.counts {
  display: grid;
  grid-template-columns: repeat(4, minmax(0, 1fr));
  gap: 0.75rem;
  margin: 0;
  padding-top: 1rem;
  border-top: 1px solid var(--border);
}
.counts div {
  display: flex;
  flex-direction: row-reverse;
  justify-content: start;
  align-items: baseline;
  gap: 0.55rem;
}
dt { min-width: 0; color: var(--muted-foreground); overflow-wrap: anywhere }
dd {
  margin: 0;
  font-family: var(--font-heading);
  font-size: 2.1rem;
  font-weight: 600;
  line-height: 1;
}
.disputed dd { color: var(--dispute) }

@media (width < 46rem) {
  .counts { grid-template-columns: repeat(2, minmax(0, 1fr)) }
}
