.stopwatch {
  display: grid;
  place-content: center;
  justify-items: center;
  gap: 0.6rem;
  min-height: 18rem;
  padding: 1.25rem;
  border: 1.5px dashed var(--border);
  border-radius: var(--radius);
  background: var(--paper);
  text-align: center;
}
.stopwatch.dropping { border-color: var(--primary) }
.stopwatch b {
  margin-bottom: 0.4rem;
  font-size: 3.5rem;
  font-variant-numeric: tabular-nums;
  line-height: 1;
}
.stopwatch p { color: var(--muted-foreground); overflow-wrap: anywhere }

figure { display: grid; grid-template-columns: minmax(0, 1fr); gap: 0.3rem; margin: 0 }
.picture {
  display: grid;
  place-items: center;
  overflow: hidden;
  border-radius: var(--radius);
  background: #14201e;
  color: #7fcfc0;
}
.picture > video, .sound { grid-area: 1 / 1 }
video { width: 100%; max-height: 44vh; aspect-ratio: 16 / 9 }
.sound { width: 5rem; height: 5rem }
figcaption { display: flex; align-items: center; gap: 0.25rem; color: var(--muted-foreground) }
figcaption span { flex: 1; overflow: hidden; text-overflow: ellipsis; white-space: nowrap }
.alert {
  display: flex;
  flex-wrap: wrap;
  align-items: center;
  justify-content: space-between;
  gap: 0.5rem;
}

@media (width < 36rem) {
  .stopwatch { min-height: 0; padding: 0.75rem }
  .stopwatch b { font-size: 2.25rem }
}
