.curve { --plot-height: 5.5rem }
.caption { margin: 0 0 0.2rem 2.75rem; font-size: 0.7rem; color: var(--muted-foreground) }
.tried { position: absolute; pointer-events: none; width: 12px; height: 12px; translate: -50% 50%; border: 2px solid var(--card); border-radius: 50%; background: var(--foreground) }
