h2 { margin: 0 }

.chart { display: grid; grid-template-columns: auto 1fr; gap: .25rem .5rem; font-size: .75rem; color: var(--muted-foreground) }
.period-labels, .date-labels { position: relative; grid-column: 2; height: 1.25rem }
.period-labels > span, .date-labels > span { position: absolute; white-space: nowrap }
.period-labels > span { overflow: hidden; padding-inline: .375rem; border-left: 1px solid var(--input); text-overflow: ellipsis; font-weight: 600 }
.date-labels > span { translate: -50% }
.date-labels > span::before { content: ""; position: absolute; left: 50%; top: -.25rem; height: .25rem; border-left: 1px solid var(--input) }
.value-labels { display: flex; flex-direction: column; justify-content: space-between; grid-column: 1; min-width: 2.25rem; margin-block: -.5em; text-align: end; line-height: 1 }

.plot { position: relative; height: clamp(12rem, 32vh, 20rem); background: var(--muted); cursor: crosshair; touch-action: pan-y }
.plot:has(:focus-visible) { outline: 2px solid var(--ring); outline-offset: 2px }
.plot svg { position: absolute; inset: 0; width: 100%; height: 100% }
polygon { fill: var(--founder); fill-opacity: .85; stroke: var(--card); stroke-width: 1; vector-effect: non-scaling-stroke }
line { stroke: var(--card); stroke-opacity: .7; stroke-dasharray: 3 4; vector-effect: non-scaling-stroke }
.boundary, .cursor { position: absolute; inset-block: 0; border-left: 1px solid var(--card); pointer-events: none }
.cursor { border-left: 2px solid var(--foreground) }

.reading { display: flex; flex-wrap: wrap; gap: .25rem 1.5rem; padding: 0; list-style: none; font-size: .875rem; font-variant-numeric: tabular-nums }
.reading > li { display: flex; align-items: center; gap: .375rem; margin: 0 }
.reading > li:first-child { min-width: 6rem }

@media (width < 32rem) {
  .date-labels > span:nth-child(even) { display: none }
  .reading > li:first-child { width: 100% }
}
