.app { max-width: 110rem; margin-inline: auto; padding: 0 1rem 1rem }

header { display: flex; flex-wrap: wrap; align-items: center; gap: 0.25rem 1rem; padding-block: 0.4rem }
h1 { display: flex; align-items: center; gap: 0.5rem; margin: 0 auto 0 0; font-size: 1.15rem }
h1 :global(svg) { color: var(--primary-text) }

.commands { display: flex; flex-wrap: wrap; align-items: center }
.alert { margin-bottom: 0.75rem }

main { display: grid; grid-template-columns: minmax(0, 1fr); gap: 0.75rem; align-items: start }
aside { display: grid; grid-template-columns: minmax(0, 1fr); gap: 0.75rem }

@media (width >= 1050px) {
  main { grid-template: auto 1fr / minmax(0, 1fr) 29rem }
  aside { grid-area: 1 / 2 / 3 }
}

.table-bar { display: flex; flex-wrap: wrap; align-items: center; justify-content: space-between; padding: 0 0.5rem 0 1rem; border-bottom: 1px solid var(--border) }
.table-bar :global([role="tablist"]) { margin: 0; border: 0; box-shadow: none }
section :global([role="tabpanel"]) { margin: 0; padding: 0 }
