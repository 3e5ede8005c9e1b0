figure { width: 15rem; margin: 0 auto }
figcaption { font-size: 0.8125rem; text-align: center }
svg { width: 100% }
text { fill: var(--bad); font-size: 10px; text-anchor: middle }
.unstable { fill: var(--bad); opacity: 0.09 }
.ring { fill: none; stroke: var(--muted-foreground); stroke-opacity: 0.25 }
.root { fill: none; stroke: var(--foreground); stroke-width: 1.5; cursor: pointer }
.root.flagged { stroke: var(--bad); stroke-width: 2.25 }
.root.picked { stroke: var(--picked); stroke-width: 3 }
.target { fill: transparent; stroke: none }
