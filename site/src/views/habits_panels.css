h3 { overflow-wrap: anywhere }
.halves { display: grid; grid-template-columns: repeat(auto-fit, minmax(min(11.5rem, 100%), 1fr)); gap: 1.5rem }
.weighing { display: grid; align-content: start; gap: 0.6rem; text-align: center }
.weights b { white-space: nowrap; color: var(--tint) }

svg { width: min(16rem, 100%); margin-inline: auto; overflow: visible }
.pivot { fill: var(--muted-foreground); opacity: 0.45 }
.beam line { stroke: var(--foreground); stroke-width: 5; stroke-linecap: round }
.beam circle { fill: var(--tint) }
.beam text { fill: var(--on-tint); font-size: 16px; font-weight: 700; text-anchor: middle; dominant-baseline: central }

.mix { display: flex; gap: 2px; overflow: hidden; border-radius: 0.5rem; print-color-adjust: exact }
.mix span { flex-basis: 0; padding: 0.25rem; background: var(--tint); color: var(--on-tint); font-size: 0.8rem; font-weight: 700; white-space: nowrap }

.runs { display: grid; gap: 0.5rem }
.run { display: flex; flex-wrap: wrap; align-items: center; gap: 0.3rem 0.75rem }
.beads { display: flex; flex-wrap: wrap; gap: 0.25rem; padding: 0.35rem; border-radius: 1.2rem; background: var(--run); print-color-adjust: exact }
.beads i { display: grid; place-items: center; width: 1.6rem; height: 1.6rem; border-radius: 50%; background: var(--tint); color: var(--on-tint); font-size: 0.78rem; font-style: normal; font-weight: 700 }
