.stop { display: grid; grid-row: 2 / span 4; grid-template: subgrid / minmax(0, 1fr); row-gap: 0.25rem; padding: 0 0.15rem }
.legend { position: sticky; left: 0; z-index: 1; align-items: center; padding: 0 0.6rem 0 0; background: var(--card); color: var(--muted-foreground); font-size: 0.75rem; text-align: right }

/* The stops hang from one line, as on a route map. */
.name { position: relative; margin: 0 -0.15rem; padding: 1.4rem 0.2rem 0.2rem; font-size: 0.75rem; line-height: 1.2; text-align: center; overflow-wrap: anywhere; hyphens: auto; hyphenate-limit-chars: 12 }
.name::before { content: ""; position: absolute; inset: 0.65rem 0 auto; border-top: 3px solid var(--muted-foreground) }
.name::after { content: ""; position: absolute; top: calc(0.65rem - 4px); left: calc(50% - 5.5px); box-sizing: border-box; width: 11px; height: 11px; border: 2px solid var(--foreground); border-radius: 50%; background: var(--card) }

.count { position: relative; display: block; width: 100%; height: 2.2rem; padding: 0; border-radius: 6px; background: var(--muted); color: var(--foreground); text-align: center; white-space: nowrap; opacity: 1 }
.count:enabled:hover { box-shadow: inset 0 0 0 1.5px var(--muted-foreground) }
.count.changed { background: var(--changed-wash); color: var(--changed) }
.count[aria-pressed="true"] { background: var(--foreground); color: var(--card); font-weight: 700 }
.count.clashing { background: var(--faulty) }
del, ins { background: none; color: inherit }
del { font-size: 0.8em }
ins { font-weight: 700; text-decoration: none }

.count :global(svg) { position: absolute; top: 0.2rem; right: 0.2rem; width: 0.75rem; height: 0.75rem; rotate: 35deg; opacity: 0 }
.count:is(:enabled:hover, :focus-visible, [aria-pressed="true"]) :global(svg) { opacity: 1 }

select { width: 100%; height: 1.7rem; min-height: 0; padding: 0; border: 1px solid transparent; background: var(--card); box-shadow: none; color: var(--muted-foreground); font-size: 0.75rem; text-align: center; justify-content: center; appearance: none; opacity: 1 }
select:enabled { cursor: pointer; border-color: var(--border) }
select.guess { border: 1px dashed var(--changed); color: var(--changed); font-weight: 600 }
