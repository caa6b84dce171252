.plot, .axis { position: relative; margin-inline: 2.75rem 0.5rem; font-size: 0.7rem; color: var(--muted-foreground) }
.plot { height: var(--plot-height, 5.75rem) }
.axis { height: 1rem }

.drawing { position: absolute; inset: 0; cursor: crosshair }
svg { display: block; width: 100%; height: 100%; overflow: visible }
line, polyline { fill: none; vector-effect: non-scaling-stroke }
polyline { stroke: var(--coil); stroke-width: 1.25; stroke-linejoin: round; opacity: 0.75 }
.crowded polyline:not(.chosen) { opacity: 0.3 }
.chosen { stroke-width: 2.75; opacity: 1 }
.limit { stroke: var(--destructive); stroke-dasharray: 5 4 }

.level { position: absolute; inset-inline: 0; border-top: 1px solid var(--border) }
.level span { position: absolute; right: calc(100% + 0.4rem); translate: 0 -50% }
.graduation { position: absolute; translate: -50% 0 }
.unit { position: absolute; left: -2.75rem }
