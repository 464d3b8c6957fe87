.tape {
  display: block;
  width: 100%;
  height: 48px;
  mask-image: linear-gradient(to right, transparent, #000 8%, #000 92%, transparent);
}
.lane { stroke: var(--border); stroke-width: 2 }
.playhead { stroke: var(--foreground); stroke-width: 2; stroke-linecap: round }
circle { fill: var(--tint); stroke: var(--sheet); stroke-width: 2 }
text {
  fill: var(--on-tint);
  font-size: 13px;
  font-weight: 700;
  text-anchor: middle;
  dominant-baseline: central;
}

@media (width < 36rem) {
  .tape { display: none }
}
