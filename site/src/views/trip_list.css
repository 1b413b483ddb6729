.trip-list {
  position: sticky;
  top: 1rem;
  overflow: hidden;
  border: 1px solid var(--border);
  border-radius: var(--panel-radius);
  background: var(--card);
}

.trays { display: grid; grid-template-columns: repeat(3, 1fr); border-bottom: 1px solid var(--border) }
.trays button { display: block; padding: 0.6rem 0; border-radius: 0; color: var(--muted-foreground); font-size: 0.8rem; text-align: center }
.trays b { display: block; font-size: 1.35rem; line-height: 1.2 }
.trays [aria-pressed="true"] { color: var(--primary-text); background: none; box-shadow: inset 0 -3px var(--primary) }

ul { max-height: calc(100dvh - 13.5rem); margin: 0; padding: 0; overflow-y: auto; list-style: none }
button { outline-offset: -2px }

.trip-row {
  display: grid;
  grid-template-columns: auto minmax(0, 1fr) auto;
  gap: 0 0.65rem;
  align-items: center;
  width: 100%;
  padding: 0.6rem 0.8rem;
  border-radius: 0;
  text-align: start;
  overflow-wrap: anywhere;
}

.trip-row :global(.route-sign) { grid-row: span 2 }
.trip-row small { grid-column: span 2 }
.trip-row:hover { background: var(--muted) }
.trip-row[aria-current="true"] { background: var(--wash); box-shadow: inset 3px 0 var(--primary) }

.sample { margin: 0; padding: 0.6rem 0.8rem; border-top: 1px solid var(--border); font-size: 0.8rem }

@media (width < 60rem) {
  .trip-list { position: static }
  ul { max-height: 9.5rem }
}
