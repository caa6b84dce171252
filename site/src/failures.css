h2 { display: flex; align-items: center; gap: 0.5rem; padding: 0.7rem 1rem }

ul { margin: 0; padding: 0 0.4rem; list-style: none; overflow: auto }
ul:has(li) { margin-bottom: 0.4rem }
@media screen { ul { max-height: 10.5rem } }

.failure { display: flex; align-items: center; gap: 0.6rem; width: 100%; padding: 0.4rem 0.6rem; border-radius: var(--radius) }
.failure:hover { background: var(--secondary) }
.failure[aria-pressed="true"] { background: var(--selected); box-shadow: inset 0 0 0 1px var(--ring) }

.when { color: var(--muted-foreground) }
.excess { margin-left: auto; text-align: right; color: var(--muted-foreground) }
.doubt { margin: 0; padding: 0 1rem 0.7rem }
