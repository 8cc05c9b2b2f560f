.frame { border: 1px solid var(--border); border-radius: var(--radius); overflow: hidden }
.mall-map { display: block; width: 100% }

/* On a phone, the zoom buttons would cover a corner of the map. */
@media (max-width: 40rem) { .mall-map { padding-bottom: 2.5rem; background: var(--card) } }

.floor { fill: var(--card) }
.pin {
  r: calc(1.8 * var(--mark)); fill: var(--sign-yellow); stroke: var(--foreground); stroke-width: 0.4;
  stroke-dasharray: 0.8 0.6; pointer-events: none;
}

a { outline: none; text-decoration: none }
text { fill: var(--foreground); font-weight: 600; text-anchor: middle }

.junction circle { fill: var(--card); stroke: var(--foreground); stroke-width: calc(0.6 * var(--mark)); r: calc(1.5 * var(--mark)) }
.junction text {
  font-size: calc(2.1 * var(--mark)); stroke: var(--card);
  stroke-width: calc(1.5 * var(--mark)); stroke-linejoin: round; paint-order: stroke;
}

.junction:is(.selected, :hover, :focus-within) circle { fill: var(--sign-yellow); r: calc(2 * var(--mark)) }

.passage, .legend i { --line: light-dark(#2563c9, #6ea3f7) }
:is(.passage, i).closed { --line: light-dark(#a3abb8, #5b6370) }
:is(.passage, i).closure { --line: var(--foreground) }
:is(.passage, i).shut { --line: light-dark(#d12d2d, #f87171) }

polyline { fill: none; stroke-linejoin: round }
.way { stroke: var(--line); stroke-width: calc(0.9 * var(--mark)) }
.stairs .way { stroke-width: calc(1.7 * var(--mark)); stroke-dasharray: 0.45 0.55 }
.halo { stroke: transparent; stroke-width: calc(3.5 * var(--mark)); stroke-linecap: round }
.passage:is(.selected, :hover, :focus-within) .halo { stroke: #ffcc1f99 }
.passage circle { fill: var(--line); r: calc(1.6 * var(--mark)) }
.passage text { fill: var(--card); font-size: calc(1.8 * var(--mark)) }
.passage.closed text { fill: var(--foreground) }

.legend { display: flex; flex-wrap: wrap; gap: 0.25rem 1.25rem; margin: 0.75rem 0 0; padding: 0; color: var(--muted-foreground); list-style: none }
.legend li { display: flex; align-items: center; gap: 0.5rem; margin: 0 }
.legend i { width: 1.5rem; height: 0.3rem; background: var(--line) }
.legend i.stairs { height: 0.65rem; background: repeating-linear-gradient(90deg, var(--line) 0 3px, transparent 0 6px) }
