.split-bar { display: flex; gap: 2px; height: .875rem; overflow: hidden; border-radius: 99px; background: var(--secondary) }
.split-bar > span { background: var(--founder); transition: width .15s }
.swatch { flex: none; display: inline-block; width: .625rem; height: .625rem; border-radius: 50%; background: var(--founder) }

.standings { display: grid; grid-template-columns: repeat(auto-fit, minmax(13rem, 1fr)); gap: .75rem; padding: 0; list-style: none }
.standings h3 { display: flex; align-items: center; gap: .5rem; margin: 0; font-size: 1rem; overflow-wrap: anywhere }
.standings p { margin: 0 }
.share { font-size: 2rem; font-weight: 650; line-height: 1.3; letter-spacing: -.02em }
.standings dl { display: grid; gap: .125rem; margin: .75rem 0 0; padding-top: .75rem; border-top: 1px solid var(--border); font-size: .875rem }
.standings dl > div { display: flex; justify-content: space-between; align-items: baseline; gap: .5rem }
.standings dt, .if-vouched { color: var(--muted-foreground) }
.left-out { max-width: none; margin-top: .5rem; font-size: .8125rem }
.standings dd { margin: 0; font-variant-numeric: tabular-nums }
@media (width < 32rem) {
  .standings { grid-template-columns: 1fr 1fr; gap: .5rem }
  .standings > li { padding: .75rem }
  .standings dl, .standings dt { font-size: .75rem }
  .share { font-size: 1.5rem }
}

.bars { display: grid; grid-template-columns: auto 1fr; align-items: center; gap: .375rem .75rem; font-size: .8125rem; color: var(--muted-foreground) }
.changes { display: grid; gap: .375rem; padding: 0; list-style: none; font-variant-numeric: tabular-nums }
.changes > li { display: grid; grid-template-columns: 1fr auto 3.5rem; align-items: center; gap: .5rem; margin: 0 }
.who { display: flex; align-items: center; gap: .5rem; overflow-wrap: anywhere }
.change { text-align: end }
