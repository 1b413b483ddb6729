figure { --axis-width: 4.2rem; --stop-width: 4.5rem; --end-gap: 0.9rem; container-type: inline-size; margin: 0 }
figcaption { display: flex; flex-wrap: wrap; gap: 0 1rem; align-items: center; margin: 0; font-size: 0.8rem }
figcaption strong { margin-right: auto; color: var(--foreground); font-size: 0.9rem }

.key::before { content: ""; display: inline-block; width: 1.3rem; margin-right: 0.4rem; vertical-align: middle }
.key.counted::before { border-top: 2px dashed var(--faulty) }
.key.repaired::before { border-top: 3px solid var(--balanced) }

.scroller { position: relative; overflow-x: auto; scroll-padding-inline: 30% }

.chart {
  display: grid;
  grid-template-columns: var(--axis-width) repeat(var(--stops), minmax(var(--stop-width), 1fr));
  grid-template-rows: clamp(11rem, 100dvh - 37rem, 24rem);
  min-width: min-content;
  padding: 0.75rem var(--end-gap) 0.25rem 0;
}

.axis { position: sticky; left: 0; z-index: 2; background: var(--card); color: var(--muted-foreground); font-size: 0.75rem }
.axis span { position: absolute; right: 0.6rem; translate: 0 50% }

.plot { position: relative; grid-column: 2 / -1 }
svg { position: absolute; width: 100%; height: 100%; overflow: visible }
line, polyline { fill: none; stroke-linejoin: round; vector-effect: non-scaling-stroke }
.rule { stroke: var(--border) }
.rule.zero { stroke: var(--muted-foreground) }
.below { fill: var(--faulty); opacity: 0.08 }
.area { fill: var(--balanced); opacity: 0.15 }
polyline.repaired { stroke: var(--balanced); stroke-width: 3 }
polyline.counted { stroke: var(--faulty); stroke-width: 1.75; stroke-dasharray: 5 4 }

:global(.overview) polyline { stroke-width: 1.5 }
:global(.overview) .rule:not(.zero) { display: none }

.load { position: absolute; translate: -50% -0.15rem; font-size: 0.8rem; font-weight: 700; text-shadow: 0 0 3px var(--card), 0 0 3px var(--card), 0 0 3px var(--card) }

/* A figure sits on its own line, but is lifted over the dashed one if there's no room between them. */
.load {
  --apart: calc(var(--dashed-line) - var(--own-line));
  bottom: calc(var(--own-line) + clamp(0px, (1lh + 0.3rem - var(--apart)) * 1000, var(--apart)));
}

/* The color says which line it measures. */
.plot:has(.repaired) .load { color: var(--balanced) }
.load.negative { color: var(--faulty) }
.below-note { position: absolute; bottom: 0.1rem; left: 0.5rem; color: var(--faulty); font-size: 0.75rem }
