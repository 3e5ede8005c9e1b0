.pin {
  --ink: var(--foreground);
  position: relative;
  z-index: 1;
  display: inline-grid;
  flex: none;
  place-items: center;
  width: 1.5rem;
  height: 1.5rem;
  min-height: 0;
  padding: 0;
  border: 1.5px solid var(--ink);
  border-radius: 50%;
  background: var(--card);
  color: var(--ink);
  font-size: 0.75rem;
  font-weight: 700;
  cursor: pointer;
}

.pin.pole { border-radius: 0.3rem; background: var(--ink); color: var(--card) }
.pin.flagged { --ink: var(--bad) }
.pin:hover, .pin[aria-pressed="true"] { --ink: var(--picked) }
.pin[aria-pressed="true"] { box-shadow: 0 0 0 4px color-mix(in srgb, var(--picked) 30%, transparent) }

.stem {
  position: absolute;
  display: flex;
  flex-direction: column;
  align-items: center;
  justify-content: end;
  width: 1px;
  background: var(--muted-foreground);
}

.stem.upward { justify-content: start }

/* A dot shows which curve the pin belongs to. */
.stem::before { content: ""; position: absolute; top: -3.5px; width: 7px; height: 7px; border-radius: 50%; background: var(--foreground) }
.stem.upward::before { top: auto; bottom: -3.5px }
