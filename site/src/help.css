.help { width: 38rem }
h2 { font-size: 1.15rem; outline: none }
h3 { margin: 1rem 0 0 }
p { margin: 0.2rem 0 0; color: var(--muted-foreground) }
var { margin-left: 0.75rem; font: italic 1.05rem serif; color: var(--primary-text) }
.help button { margin-top: 1rem }
