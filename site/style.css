@import "stet/look";

@palette { color: #1f6fb2; gray: cool }

:root {
  --font-size: 14px;
  --radius: 7px;
  font-variant-numeric: tabular-nums;
}

html, body { background: var(--sidebar) }

h2 { font-size: 1rem; margin: 0 }
h3 { font-size: 0.875rem; margin: 0 }

.panel {
  min-width: 0;
  background: var(--card);
  border: 1px solid var(--border);
  border-radius: 10px;
}

/* A refused entry's toast appears as Stretch goes down, and mustn't take the rest of that press. */
main:active ~ div :is(.notices, .toast) { pointer-events: none }

/* The coils' colors, which src/coil_colors.stet counts. None of them is red, which is kept for failures. */
.coil-0 { --coil: light-dark(#1f6fd0, #6aaeff) }
.coil-1 { --coil: light-dark(#0d8f7f, #3fd0bb) }
.coil-2 { --coil: light-dark(#6f9412, #abd14f) }
.coil-3 { --coil: light-dark(#8452d6, #b899ff) }
.coil-4 { --coil: light-dark(#c07c00, #f2b641) }
.coil-5 { --coil: light-dark(#b84fb0, #ec92e4) }
.coil-6 { --coil: light-dark(#1596bd, #6fd8f7) }
.coil-7 { --coil: light-dark(#75675a, #c2b3a4) }
