.review {
  display: flex; flex-wrap: wrap; align-items: center; gap: .5rem .75rem; min-height: 3.75rem;
  padding: .625rem 1rem; border-radius: var(--radius); background: var(--warning-soft);
}
.review.is-vouched { background: var(--success-soft) }
.review > p { flex: 1 1 14rem; max-width: none; margin: 0 }
.possible-copy { max-width: none; overflow-wrap: anywhere }
