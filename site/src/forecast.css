.forecast { margin: 0; padding-left: 1.1rem; font-size: 0.8125rem; color: var(--muted-foreground) }
.forecast li { margin: 0 }
.forecast .danger { font-weight: 600 }
