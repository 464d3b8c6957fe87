@import "stet/look";

@palette { color: #1d6a62; gray: warm }

:root {
  --radius: 0.7rem;
  --font-heading: "Iowan Old Style", "Palatino Linotype", Palatino, Georgia, "Liberation Serif", serif;
  --paper: light-dark(#f8f4ec, #171614);
  --sheet: light-dark(#fffefb, #211f1c);
  --dispute: light-dark(#c22a4b, #ff8aa1);
  --run: light-dark(#f6e7b4, #4a3f1c);
  --on-tint: light-dark(#fff, #15130f);
}

html, body { background: var(--paper) }
h1, h2, h3, p { margin: 0 }
h1, h2 { font-weight: 600; letter-spacing: -0.01em }

/* Each label has a color, which whatever shows that label uses as --tint. */
.label-open { --tint: light-dark(#2a6cb8, #86b8f3) }
.label-closed { --tint: light-dark(#7a4fb0, #c3a4ee) }
.label-reflection { --tint: light-dark(#1b7d5f, #68d1ab) }
.label-advice { --tint: light-dark(#b45510, #f3a866) }

.panel {
  display: grid;
  grid-template-columns: minmax(0, 1fr);
  align-content: start;
  gap: 1rem;
  padding: clamp(1rem, 2.5vw, 1.5rem);
  border: 1px solid var(--border);
  border-radius: 1rem;
  background: var(--sheet);
}
.panel > header {
  display: flex;
  flex-wrap: wrap;
  align-items: center;
  justify-content: space-between;
  gap: 0.5rem 1rem;
}
.panel :is(tr, th) { --row-background: var(--sheet); background: var(--sheet) }
.panel h2 { font-size: 1.35rem }

.screen {
  display: grid;
  grid-template-columns: minmax(0, 1fr);
  gap: 1.25rem;
  max-width: 76rem;
  margin-inline: auto;
  padding: 1rem clamp(0.75rem, 3vw, 2rem) 3rem;
}
.narrow-column {
  display: grid;
  grid-template-columns: minmax(0, 1fr);
  gap: 1.25rem;
  width: min(36rem, 100%);
  margin: clamp(0px, 3vw, 2rem) auto 0;
}
.brand {
  display: inline-flex;
  align-items: center;
  gap: 0.6rem;
  color: inherit;
  font-weight: 600;
  text-decoration: none;
}
.brand img { width: 1.9rem; height: 1.9rem }

/* One column for each observer, where there's room for both. */
.halves {
  display: grid;
  grid-template-columns: repeat(auto-fit, minmax(min(11.5rem, 100%), 1fr));
  gap: 1.5rem;
}
.halves h3 { overflow-wrap: anywhere }
