section { --gap: 0.75rem }
ul { margin: 0; padding: 0; list-style: none }
li { display: grid; grid-template-columns: 1fr auto; align-items: center; gap: 0.25rem; padding-block: 0.75rem; border-top: 1px solid var(--grid) }
h3 { font-size: 0.9375rem }
p { grid-column: 1 / -1; color: var(--muted-foreground) }
