/* The height is fixed, so that the examples' buttons don't move from under the pointer. */
section {
  --gap: 0.75rem;
  --code-min-height: 11rem;
  --code-max-height: var(--code-min-height);
}

.reference { --code-min-height: 7.5rem }

@media (min-width: 64rem) {
  .source { --code-min-height: 26rem }
  .reference { --code-min-height: 9rem }
}

header { display: flex; align-items: center; gap: 0.375rem }
h2 { flex: 1 }
h2 small { font: 0.875rem var(--font-sans) }

.band { display: flex; align-items: center; gap: 0.5rem; white-space: nowrap }
.band input { flex: 0 1 4.5rem; min-width: 0 }

.examples { display: flex; flex-wrap: wrap; align-items: center; gap: 0.375rem; font-size: 0.875rem }
.examples button { border-radius: 1rem }
.examples button[aria-pressed="true"] { background: var(--foreground); color: var(--background) }
