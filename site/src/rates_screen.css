.periods { display: grid; gap: .75rem; padding: 0; list-style: none }
.period { display: flex; flex-wrap: wrap; align-items: center; gap: 1rem 2rem }
.period.current { border-color: var(--primary) }
.period > :first-child { flex: 1 1 14rem }
.period h2 { margin: 0 }
.period dl { display: grid; flex: 2 1 22rem; grid-template-columns: repeat(3, 1fr); align-items: end; gap: 1.25rem; margin: 0 }
.period dt { font-size: .8125rem; color: var(--muted-foreground) }
.period dd { margin: 0; font-size: 1.375rem; font-weight: 600; font-variant-numeric: tabular-nums }
.actions { justify-content: end; gap: 0; min-width: 6rem; margin-inline-start: auto }
.gauge { height: 4px; border-radius: 2px; background: var(--secondary) }
.gauge > span { display: block; height: 100%; border-radius: inherit; background: var(--primary) }
.fixed { display: flex; align-items: center; gap: .375rem; font-size: .8125rem }
