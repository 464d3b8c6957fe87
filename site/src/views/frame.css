.bar { display: flex; align-items: center; gap: clamp(0.3rem, 1.5vw, 0.75rem) }
.bar h1 {
  flex: 1;
  min-width: 0;
  overflow: hidden;
  font-size: clamp(1.1rem, 3vw, 1.5rem);
  text-overflow: ellipsis;
  white-space: nowrap;
}

nav {
  display: flex;
  gap: 2px;
  padding: 3px;
  border-radius: 2rem;
  background: color-mix(in oklab, var(--foreground) 8%, transparent);
}
nav a {
  padding: 0.4rem clamp(0.6rem, 2vw, 1.1rem);
  border-radius: 2rem;
  color: inherit;
  font-weight: 600;
  text-decoration: none;
}
nav a[aria-current] { background: var(--primary); color: var(--primary-foreground) }

/* A phone has no room for the title beside the links, so it goes in the margin above them. */
@media screen and (width < 30rem) {
  .bar { flex-wrap: wrap; justify-content: space-between; gap: 0.1rem 0; margin-block: -0.7rem }
  .bar h1 { flex-basis: 100%; order: -1; font-size: 1rem; text-align: center }
}

@media print {
  .handout { display: block; padding: 0 }
  .handout .bar { display: none }
}
