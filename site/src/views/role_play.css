.role-play {
  overflow: hidden;
  border-radius: var(--radius);
  background: light-dark(#f1e6d3, #37322b);
}
svg {
  display: block;
  margin-bottom: -1px;
  width: 100%;
  stroke-linecap: round;
  stroke-linejoin: round;
}

.floor { fill: light-dark(#dcc7a6, #2a251f) }
.rug { fill: light-dark(#c9ad86, #40372c) }
.sky { fill: light-dark(#d6e9ef, #4b6675) }
.frame { fill: none; stroke: light-dark(#fffaf0, #8c8375); stroke-width: 5 }
.wood { fill: none; stroke: #8a6647; stroke-width: 5 }

.trainee { --skin: #a9714b; --hair: #2b211c; --shirt: #2c7f75; --sleeve: #226860; --chair: #d9a957 }
.client { --skin: #efc3a0; --hair: #7b4426; --shirt: #bd5d55; --sleeve: #a24a44; --chair: #8399b0 }
.chair { fill: var(--chair) }
.skin { fill: var(--skin) }
.hair { fill: var(--hair) }
.feature { fill: #2b211c }
.legs { fill: none; stroke: light-dark(#414a5c, #5d6880); stroke-width: 19 }
.shoe { stroke: #2b211c; stroke-width: 9 }
.torso { stroke: var(--shirt); stroke-width: 40 }
.sleeve { fill: none; stroke: var(--sleeve); stroke-width: 13 }
.voice { fill: none; stroke: var(--shirt); stroke-width: 2.5; opacity: 0 }
.mouth { transform: scaleY(0.3); transform-origin: 17px 65px }
.head { transform-origin: 2px 76px }
.arm { transform-origin: 2px 96px }
.talking .voice { opacity: 1 }

@media (prefers-reduced-motion: no-preference) {
  .head, .arm { transition: rotate 0.5s }
  .talking .head { rotate: 4deg }
  .talking .arm { rotate: -16deg }
  .talking .mouth { animation: talk 0.15s infinite alternate }
}
@keyframes talk { to { transform: scaleY(1) } }

.captions {
  display: grid;
  grid-template-columns: 1fr 1fr;
  gap: 0.6rem;
  padding: 0 0.6rem 0.6rem;
  background: light-dark(#dcc7a6, #2a251f);
}
.caption {
  min-height: 6.9rem;
  padding: 0.6rem 0.85rem;
  border: 2px solid transparent;
  border-radius: var(--radius);
  background: var(--sheet);
  color: var(--muted-foreground);
}
.caption.latest { border-color: var(--shirt); color: var(--foreground) }
.caption small { color: var(--muted-foreground); font-weight: 600 }
.caption p { font-family: var(--font-heading); font-size: 1.15rem; line-height: 1.25 }
.unsaid { opacity: 0 }

@media (width < 36rem) {
  .caption { min-height: 7.6rem; padding: 0.4rem 0.55rem }
  .caption p { font-size: 0.95rem; line-height: 1.2 }
}
