.app { max-width: 110rem; margin-inline: auto; padding: 0 1rem 1rem }

header { display: flex; flex-wrap: wrap; align-items: center; gap: 0.25rem 1rem; padding-block: 0.6rem }
h1 { display: flex; align-items: center; gap: 0.5rem; margin: 0 auto 0 0; font-size: 1.15rem }
h1 :global(svg) { color: var(--primary-text) }
