.introduction {
  display: grid;
  gap: 1.1rem;
  max-width: 50rem;
  padding-block: clamp(0.5rem, 3vw, 2rem) 0.75rem;
}
h1 { font-size: clamp(1.8rem, 4.4vw, 2.9rem); line-height: 1.12 }
h1 em { display: block; color: var(--primary-text) }
.introduction p { max-width: 42rem; color: var(--muted-foreground); font-size: 1.1rem }
.introduction .button { min-height: 2.8rem; padding-inline: 1.2rem; font-size: 1rem }

.sessions {
  display: grid;
  grid-template-columns: repeat(auto-fill, minmax(min(20rem, 100%), 1fr));
  gap: 0.75rem;
  margin: 0;
  padding: 0;
  list-style: none;
}
.sessions li {
  position: relative;
  display: grid;
  align-content: start;
  gap: 0.2rem;
  margin: 0;
  padding: 0.9rem 1rem;
  border: 1px solid var(--border);
  border-radius: var(--radius);
  overflow-wrap: anywhere;
}
.sessions li:hover { border-color: var(--primary) }
.sessions a { color: inherit; font-weight: 600; text-decoration: none }
.sessions a::after { content: ""; position: absolute; inset: 0 }
.sessions small { color: var(--muted-foreground) }
