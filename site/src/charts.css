section { padding: 0.4rem 1rem 0.6rem }
h3 { margin: 0.45rem 0 0.2rem }
small { margin-left: 0.5em; font-weight: 400; color: var(--muted-foreground) }

.legend { float: right; display: flex; flex-wrap: wrap; justify-content: end }
section :global(.plot) { clear: both }

.band { position: absolute; inset-block: 0; min-width: 2px; background: color-mix(in srgb, var(--ring) 14%, transparent); pointer-events: none }

.flag {
  position: absolute;
  width: 14px;
  height: 14px;
  min-height: 0;
  translate: -50% 50%;
  border: 2px solid var(--card);
  border-radius: 50%;
  background: var(--destructive);
}
.hollow { width: 10px; height: 10px; border-color: var(--destructive); background: var(--card) }
