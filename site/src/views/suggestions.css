section { --gap: 0.75rem }
h3 { font-size: 1rem }

.suggestion { display: grid; gap: 0.375rem; padding: 1rem }
.suggestion.tried { border-color: var(--good); box-shadow: 0 0 0 1px var(--good) }
footer { display: flex; flex-wrap: wrap; align-items: center; justify-content: space-between; gap: 0.5rem; margin-top: 0.25rem }
.guess { font-size: 0.875rem }

.rejected { margin: 0; padding: 0; font-size: 0.875rem }
.rejected li { display: grid; grid-template-columns: 1fr auto; column-gap: 1rem; padding-block: 0.25rem }
.rejected small { grid-column: 1 / -1 }
.rejected span { white-space: nowrap }
