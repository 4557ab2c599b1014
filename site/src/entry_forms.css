.kinds { display: grid; grid-template-columns: repeat(3, 1fr); gap: .5rem; padding: 0; border: 0 }
.kinds label {
  position: relative; display: grid; grid-template-columns: 1fr; justify-items: center; gap: .375rem;
  padding: .875rem .25rem; border: 1px solid var(--border); border-radius: var(--radius); cursor: pointer;
}
.kinds input { position: absolute; inset: 0; width: 100%; height: 100%; margin: 0; opacity: 0; cursor: inherit }
.kinds label:has(:checked) { border-color: var(--primary); background: var(--selected); color: var(--primary-text); font-weight: 600 }
.kinds label:has(:focus-visible) { outline: 2px solid var(--ring); outline-offset: 2px }

.estimate {
  display: flex; flex-wrap: wrap; justify-content: space-between; gap: .25rem 1rem;
  margin: 0; padding: .75rem 1rem; border-radius: var(--radius); background: var(--muted); color: var(--muted-foreground);
}
.estimate output { font-weight: 600; color: var(--foreground) }
