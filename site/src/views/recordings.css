.stack { --gap: 0.75rem }
.card { padding: 1rem }
strong.real { color: var(--good) }

.trace { display: grid; grid-template-columns: 11.5rem minmax(0, 1fr); align-items: center; margin: 0; padding-top: 0.75rem; border-top: 1px solid var(--grid) }
figcaption { display: grid; margin: 0; color: var(--foreground); font-size: 0.8125rem }
figcaption strong { font-size: 1rem }

svg { width: 100%; height: 4rem }
path { fill: none; stroke-linejoin: round; vector-effect: non-scaling-stroke }
path.real { stroke: var(--good); stroke-width: 2.5 }
path.seen { stroke: var(--foreground); stroke-width: 1.1 }
