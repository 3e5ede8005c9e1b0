@import "stet/look";

@palette { color: #0b7a75; gray: warm }

:root {
  --font-heading: "Iowan Old Style", Charter, Georgia, "Liberation Serif", serif;
  --paper: light-dark(#f5f1e8, #171513);
  --grid: light-dark(#e3d5c0, #3d3730);
  --good: light-dark(#0b7a75, #4fd1c5);
  --bad: light-dark(#b93815, #ff9270);
  --reference: light-dark(#c77700, #f2b632);
  --picked: light-dark(#6d3fc7, #bda2ff);
}

html, body { background: var(--paper) }
h1, h2, h3, p { margin: 0 }
h2 { font-family: var(--font-heading); font-size: 1.3rem }

.page { max-width: 92rem; margin-inline: auto; padding: 1rem clamp(0.75rem, 2.5vw, 2rem) 3rem }

.masthead { display: flex; flex-wrap: wrap; align-items: center; gap: 0.25rem 0.625rem; margin-bottom: 1.25rem }
.masthead h1 { font-size: clamp(1.25rem, 5vw, 1.625rem) }
.masthead svg { width: 1.75rem; height: 1.75rem; color: var(--bad) }

main { display: grid; grid-template-columns: minmax(0, 1fr); align-items: start; gap: 1.75rem }
.results { --gap: 1rem; overflow-wrap: break-word }
.columns { --column-width: 20rem; --gap: 1.75rem; align-items: start }
.converter > * { min-width: min(100%, var(--column-width)) }
.roots { display: flex; flex-wrap: wrap; align-items: start; gap: 1.5rem }
.bend-table { flex: 1 1 32rem; min-width: 0; --background: var(--card) }
.bend-table .pin { margin-inline-end: 0.375rem; vertical-align: middle }

@media (min-width: 64rem) {
  .masthead p { margin-inline-start: auto }
  main { grid-template-columns: clamp(24rem, 36vw, 29rem) minmax(0, 1fr); grid-template-rows: auto auto 1fr }
  .results { grid-area: 1 / 2 / span 3 }
}
