@import "stet/look";

/* The green of a 520 nm laser, on the cool grays of an optics bench. */
@palette { color: #0b8a6b; gray: cool }

.founder-1 { --founder: var(--chart-1) }
.founder-2 { --founder: var(--chart-2) }
.founder-3 { --founder: var(--chart-3) }
.founder-4 { --founder: var(--chart-4) }
.founder-5 { --founder: var(--chart-5) }
.founder-6 { --founder: var(--chart-6) }
.founder-7 { --founder: var(--chart-7) }
.founder-8 { --founder: var(--chart-8) }

label [role=combobox] { width: 100% }
.measure { max-width: 36rem }
.columns { align-items: start }
.fields { display: grid; grid-template-columns: repeat(auto-fit, minmax(9rem, 1fr)); gap: 1rem }
.with-icon { display: inline-flex; align-items: center; gap: .375rem; vertical-align: top }
.with-icon > svg { color: var(--muted-foreground) }
.notes { white-space: pre-wrap; overflow-wrap: anywhere }
h1, h2 { overflow-wrap: anywhere }
.card > h2, dialog form > p { margin: 0 }
.card:not(.stack) > h2 + .list { margin-top: .5rem }
.list small { white-space: normal }
.list small.notes { white-space: pre-wrap }

nav .badge { border-radius: 99px; background: var(--primary); color: var(--primary-foreground); font-weight: 600 }
.me { flex-wrap: nowrap; justify-content: space-between }
.me > a { display: flex; align-items: center; gap: .5rem; min-width: 0; color: inherit; text-decoration: none }
.me > a > span:last-child { overflow: hidden; text-overflow: ellipsis; white-space: nowrap }

/* An entry or a payout, in the inbox or the list of payouts. */
.item { flex-wrap: wrap; align-items: center; gap: .5rem .75rem }
.item > .row { flex: 0 0 11.5rem; justify-content: end; margin-inline-start: auto }
.item > .tile { display: grid; place-items: center; align-self: start; width: 2.25rem; height: 2.25rem; border-radius: var(--radius); background: var(--selected); color: var(--primary-text) }
.item > .about { flex: 1 1 14rem }
.about > a { font-weight: 600; color: inherit; text-decoration: none; overflow-wrap: anywhere }
.about > a:hover { text-decoration: underline }
.about > p { margin: .25rem 0 0; font-size: .875rem }
.about > .alert { margin-top: .5rem }
.possible-copy { max-width: none; overflow-wrap: anywhere }

/* Whether an entry has been vouched for, or a payout confirmed. */
.review {
  display: flex; flex-wrap: wrap; align-items: center; gap: .5rem .75rem; min-height: 3.75rem;
  padding: .625rem 1rem; border-radius: var(--radius); background: var(--warning-soft);
}
.review.is-agreed { background: var(--success-soft) }
.review > p { flex: 1 1 14rem; max-width: none; margin: 0 }

.team > li { align-items: center; gap: .75rem }
.roles { display: grid; gap: .5rem; font-size: .875rem; color: var(--muted-foreground) }
.roles > div { display: grid; grid-template-columns: 7rem 1fr; gap: .5rem }
.roles dt { font-weight: 600 }
.roles dd { margin: 0 }

/* Signing in. The rings are a lidar's sweep. */
.welcome {
  display: flex; flex-wrap: wrap; gap: 2rem 5rem; place-content: center; align-items: center;
  min-height: 100dvh; padding: 1.5rem;
  background: repeating-radial-gradient(circle at 12% 88%, transparent 0 88px,
    color-mix(in srgb, var(--primary) 14%, transparent) 88px 89px);
}
.welcome > .stack { max-width: 28rem }
.welcome h1 { font-size: clamp(1.6rem, 4vw, 2.5rem); line-height: 1.15 }
.wordmark { display: flex; align-items: center; gap: .5rem; font-weight: 600; color: var(--primary-text) }
.sign-in { width: 100%; max-width: 24rem }
.signed-out { visibility: hidden }
.sign-in-again { width: 26rem; border: 0; background: none; box-shadow: none }
.sign-in-again[open] { display: grid; gap: 1rem }
.sign-in-again > .row { order: -1 }
.sign-in-again::backdrop { background: var(--background) }
