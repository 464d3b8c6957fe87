.ladder { display: grid; grid-template-columns: auto minmax(0, 1fr) }
.names {
  display: grid;
  grid-template-rows: 72px 88px;
  align-items: center;
  max-width: min(8rem, 22vw);
  font-size: 0.9rem;
}
.names b { overflow: hidden; text-overflow: ellipsis; white-space: nowrap }
.scroller { overflow-x: auto; border-radius: 0.5rem }
.track { padding-inline: 22px }
svg { display: block; width: 100%; height: 176px; overflow: visible }

.tick { stroke: var(--border); stroke-dasharray: 2 4 }
.time { fill: var(--muted-foreground); font-size: 12px; text-anchor: middle }
.lane { stroke: var(--border); stroke-width: 2 }
.run { stroke: var(--run); stroke-width: 38; stroke-linecap: round }
.mark { fill: var(--tint); stroke: var(--sheet); stroke-width: 2 }
.letter {
  fill: var(--on-tint);
  font-size: 12px;
  font-weight: 700;
  text-anchor: middle;
  dominant-baseline: central;
}

.link { stroke: var(--muted-foreground); stroke-width: 1.5; opacity: 0.5 }
[data-verdict="different_labels"] .link { stroke: var(--dispute); stroke-width: 4; opacity: 1 }
[data-verdict^="only"] .link {
  stroke: var(--foreground);
  stroke-width: 2;
  stroke-dasharray: 3 4;
  opacity: 1;
}
.missing { fill: var(--sheet); stroke: var(--foreground); stroke-width: 2 }

.rung { cursor: pointer }
.target { stroke: transparent; stroke-width: 34; stroke-linecap: round }
.rung:hover .target { stroke: color-mix(in oklab, var(--foreground) 9%, transparent) }

.overview .target { stroke-width: 8 }
.overview .mark { r: 4px; stroke-width: 0.5 }
.overview .missing { r: 2.5px; stroke-width: 1 }
.overview .letter { display: none }
.overview .run { stroke-width: 18 }
.overview [data-verdict="same_label"] .link { stroke-width: 1; opacity: 0.25 }
.overview [data-verdict="different_labels"] .link { stroke-width: 2 }

.legend {
  display: flex;
  flex-wrap: wrap;
  gap: 0.5rem 1.2rem;
  margin: 0;
  padding: 0;
  list-style: none;
  color: var(--muted-foreground);
  font-size: 0.82rem;
}
.legend li { display: flex; align-items: center; gap: 0.45em; margin: 0 }
.key { width: 1.3rem }
.same { border-top: 1.5px solid var(--muted-foreground) }
.different { border-top: 4px solid var(--dispute) }
.lone { border-top: 2px dashed var(--foreground) }
.band { height: 0.9rem; width: 1.6rem; border-radius: 1rem; background: var(--run) }
