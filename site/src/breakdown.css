.breakdown { font-size: 0.8125rem }
@media screen { .breakdown { max-height: 14rem } }
/* The columns take their widths from what's in them, so that no bar or figure is cut off. */
.breakdown :global(table) { font-size: inherit; table-layout: auto; min-width: 0 !important }
.breakdown :global(:is(th, td)) { height: 1.75rem; padding: 0 0.4rem; white-space: normal; background: var(--card) }

.result { display: flex; align-items: center; justify-content: end; gap: 0.25rem }
.track { position: relative; flex: none; width: 5.25rem; height: 1.1rem }
.bar { position: absolute; inset-block: 0.2rem; min-width: 1px; border-radius: 2px; background: var(--coil) }
.zero { position: absolute; inset-block: 0; border-left: 1px solid var(--input) }
.amount { min-width: 3.4rem }

@media (width < 480px) { .track { width: 2rem } }
