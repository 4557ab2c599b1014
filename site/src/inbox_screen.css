li { flex-wrap: wrap }
.tile { display: grid; place-items: center; width: 2.25rem; height: 2.25rem; border-radius: var(--radius); background: var(--selected); color: var(--primary-text) }
.about { flex: 1 1 15rem }
.about > a { font-weight: 600; overflow-wrap: anywhere }
.about > p { margin: .25rem 0 0; font-size: .875rem }
b { margin-inline-end: auto }
