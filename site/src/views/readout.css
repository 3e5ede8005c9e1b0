.readout { display: flex; flex-wrap: wrap; align-items: center; gap: 0.25rem 1.25rem; margin-top: 0.5rem; font-variant-numeric: tabular-nums }
label { display: flex; align-items: center; gap: 0.375rem; font-weight: normal }
input { width: 5rem; height: 1.75rem; min-height: 0; padding: 0 0.5rem }
.key { display: flex; align-items: center; gap: 0.5rem; min-width: 14rem }
.key::before { content: ""; width: 1.5rem; height: 2px; background: var(--foreground) }
.key.corrected::before { height: 5px; background: var(--good); opacity: 0.65 }
.key.reference::before { flex: none; height: 0; border-top: 5px dotted var(--reference); background: none }
