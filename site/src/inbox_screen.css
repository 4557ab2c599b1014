li { flex-wrap: wrap; align-items: center; gap: .5rem .75rem }
li > :global(.row) { flex: 0 0 11.5rem; justify-content: end; margin-inline-start: auto }
.tile { display: grid; place-items: center; align-self: start; width: 2.25rem; height: 2.25rem; border-radius: var(--radius); background: var(--selected); color: var(--primary-text) }
.about { flex: 1 1 14rem }
.about > a { font-weight: 600; color: inherit; text-decoration: none; overflow-wrap: anywhere }
.about > a:hover { text-decoration: underline }
.about > p { margin: .25rem 0 0; font-size: .875rem }
.about > :global(.alert) { margin-top: .5rem }
