.breakdown { --background: var(--card); font-size: 0.8125rem }
@media screen { .breakdown { max-height: 14rem } }
.breakdown :global(table) { font-size: inherit }
.breakdown :global(:is(th, td)) { height: 1.75rem; min-width: 0; padding: 0 0.4rem }

.result { display: flex; align-items: center; justify-content: end; gap: 0.25rem }
.track { position: relative; flex: none; width: 5.5rem; height: 1.1rem }
.bar { position: absolute; inset-block: 0.2rem; min-width: 1px; border-radius: 2px; background: var(--coil) }
.zero { position: absolute; inset-block: 0; border-left: 1px solid var(--input) }
.amount { min-width: 3.4rem }

@media (width < 480px) { .track { width: 2rem } }
