.verdict { --tone: var(--muted-foreground); display: grid; gap: 0.25rem }
.verdict.tone-bad { --tone: var(--bad) }
.verdict.tone-good { --tone: var(--good) }
h2 { color: var(--tone); font-size: 1.875rem; line-height: 1.15 }
.lead { font-size: 1rem }
.note { padding-inline-start: 0.625rem; border-inline-start: 2px solid var(--muted-foreground); font-size: 0.875rem }
