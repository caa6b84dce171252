.scroller { overflow: auto; scroll-padding: 2.25rem 0 0 8rem }
@media screen { .scroller { max-height: max(20rem, 50vh) } }

table { width: 100%; margin: 0; border-collapse: separate; border-spacing: 0; user-select: none; outline: none }

th, td {
  height: 2rem;
  min-width: 6.5rem;
  padding: 0;
  text-align: right;
  vertical-align: middle;
  white-space: nowrap;
  background: var(--card);
  border: solid var(--border);
  border-width: 0 1px 1px 0;
}

th { position: sticky; top: 0; z-index: 2; width: 10rem; padding-inline: 0.75rem; color: var(--foreground); background: var(--muted) }
td { position: relative; cursor: cell }
th:first-child { left: 0; z-index: 3; width: 8rem }
td:first-child { position: sticky; left: 0; z-index: 1; background: var(--muted) }
th:last-child, td:last-child { border-right: 0 }

td[aria-selected="true"]::after {
  content: "";
  position: absolute;
  inset: 0;
  background: color-mix(in srgb, var(--ring) 12%, transparent);
  pointer-events: none;
}
td.current::after { background: none; border: 2px solid var(--foreground) }
table:focus-within .current::after { border-color: var(--ring) }

input {
  position: absolute;
  inset: 0;
  width: 100%;
  height: 100%;
  min-height: 0;
  padding: 0 0.75rem;
  text-align: right;
  background: var(--card);
  border: 0;
  border-radius: 0;
}

.message { margin: 0; padding: 0.5rem 1rem; font-size: 0.8125rem; color: var(--muted-foreground); border-radius: 0 0 10px 10px }
.refused { color: var(--destructive); background: var(--destructive-soft); font-weight: 600 }

@media (width < 700px) {
  th, td { min-width: 4rem }
}
