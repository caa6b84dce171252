section { display: grid; grid-template-columns: minmax(0, 1fr); gap: 0.5rem; padding: 0.7rem 1rem 1rem }
header { display: flex; flex-wrap: wrap; align-items: center; justify-content: space-between; gap: 0.5rem }
section :global(h3) { margin-top: 0.35rem }
section :global(p) { margin: 0 }

dl { display: grid; grid-template-columns: 1fr 1fr; gap: 0.5rem; margin: 0 }
.dial { display: block; padding: 0.4rem 0.75rem; border-radius: var(--radius); background: var(--muted) }
dt, dd { margin: 0; font-size: 0.75rem; color: var(--muted-foreground) }
.reading { font-size: 1.3rem; font-weight: 600; line-height: 1.25; color: var(--foreground); overflow-wrap: anywhere }
.over { background: var(--destructive-soft) }
.over .reading { color: var(--destructive) }
