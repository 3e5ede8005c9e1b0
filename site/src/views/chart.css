header { display: flex; flex-wrap: wrap; align-items: center; justify-content: space-between; gap: 0.5rem }
h2 small { font: 0.875rem var(--font-sans) }

.plot { position: relative; margin: 1rem 0.75rem 0 2.5rem }
.amplitude { height: clamp(17rem, 29vh, 22rem) }
.phase { height: 4.5rem; margin-top: 1.25rem }

svg { display: block; width: 100%; height: 100%; outline: 1px solid var(--grid) }
line, path { vector-effect: non-scaling-stroke; fill: none }
line { stroke: var(--grid) }
line.probe { stroke: var(--muted-foreground); stroke-dasharray: 2 3 }
line.minor { opacity: 0.35 }
path { stroke-width: 2.25; stroke-linejoin: round }
.phase path { stroke-width: 1.5 }
path.written { stroke: var(--foreground) }
.plot path.corrected { stroke: var(--good); stroke-width: 5; stroke-opacity: 0.65 }
.plot path.reference { stroke: var(--reference); stroke-width: 5; stroke-linecap: round; stroke-dasharray: 0 11 }
path.straightened { stroke: var(--picked); stroke-width: 1.75; stroke-dasharray: 6 4 }
path.effect { fill: var(--picked); opacity: 0.12 }

.story { margin-top: 0.5rem; padding-top: 0.625rem; border-top: 1px solid var(--grid) }
.story strong { color: var(--picked) }

.tick, .name, .axis-title { color: var(--muted-foreground); font-size: 0.75rem; white-space: nowrap }
.tick, .name { position: absolute }
.tick.left { right: calc(100% + 0.5rem); translate: 0 -50% }
.tick.below { top: calc(100% + 0.4rem); translate: -50% 0 }
.name { bottom: 0.125rem; left: 0.5rem }
.axis-title { margin: 1.5rem 0 0 2.5rem; text-align: center }

@media (max-width: 32rem) {
  .tick.below { font-size: 0.625rem }
}
