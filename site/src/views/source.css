/* The height is fixed, so that the examples' buttons don't move from under the pointer. */
section {
  --gap: 0.75rem;
  --code-min-height: 11rem;
  --code-max-height: var(--code-min-height);
}

@media (min-width: 64rem) {
  section { --code-min-height: 26rem }
}

header { display: flex; align-items: center; gap: 0.375rem }
h2 { flex: 1 }

.examples { display: flex; flex-wrap: wrap; align-items: center; gap: 0.375rem; font-size: 0.875rem }
.examples button { border-radius: 1rem }
.examples button[aria-pressed="true"] { background: var(--foreground); color: var(--background) }
