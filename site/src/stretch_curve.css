.curve { --plot-height: 5.5rem }
.caption, .tried { position: absolute; pointer-events: none }
.caption { left: 0.4rem; bottom: 0.45rem }
.tried { width: 12px; height: 12px; translate: -50% 50%; border: 2px solid var(--card); border-radius: 50%; background: var(--foreground) }
